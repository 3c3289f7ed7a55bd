// Finds the brackets and quotation marks that a deletion would empty.
import ../../share/marks { Span }
import ../../share/words { Token }
import ./punctuation

table Bracket     | open: Str | close: Str {
  round           | "("       | ")"
  square          | "["       | "]"
  curly           | "\{"      | "}"
  angle           | "<"       | ">"
  wide            | "（"      | "）"
  corner          | "「"      | "」"
  straight_double | "\""      | "\""
  straight_single | "'"       | "'"
  double_quote    | "“"       | "”"
  single_quote    | "‘"       | "’"
  low_quote       | "„"       | "“"
  guillemet       | "«"       | "»"
}

data Unclosed { at: Int, bracket: Bracket }

// Returns each pair that has something deleted from it, and keeps no more than the punctuation of a
// sentence. Its span includes the brackets.
pub fn emptied_pairs(tokens: [Token], deleted: [Span]) -> List<Span> {
  var is_gone = tokens.map(token => deleted.any(span => span.has(token.start)))
  var emptied = List<Span>()
  for (open, close) in pairs(tokens) {
    var at = open + 1
    while at < close and (is_gone[at] or punctuation.is_any(tokens[at].text)) { at += 1 }

    if at == close and is_gone[open + 1..close].has(true) {
      (is_gone[open], is_gone[close]) = (true, true)
      emptied.push(Span { start: tokens[open].start, end: tokens[close].end })
    }
  }

  emptied
}

// The positions of each opener and its closer, with inner pairs before outer ones.
fn pairs(tokens: [Token]) -> List<(Int, Int)> {
  var found = List<(Int, Int)>(), unclosed = List<Unclosed>()
  for at, token in tokens {
    if token.kind != :sign { continue }
    opened = Bracket.all.first_where(it => it.open == token.text)

    // Some quotes can open or close, so their neighbors say which. Failing that, they alternate.
    (is_first, is_last) = (is_at_start(tokens, at), is_at_end(tokens, at))
    is_sided = opened is not none and is_closer(token) and is_first != is_last
    closed = unclosed.find_last_where(it => it.bracket.close == token.text)
    if closed is some(depth) and not (is_sided and is_first) {
      found.push((unclosed[depth].at, at))
      unclosed.truncate(depth)
    } else if opened is some(bracket) and not (is_sided and is_last) {
      unclosed.push(Unclosed { at, bracket })
    }
  }

  found
}

fn is_at_start(tokens: [Token], at: Int) -> Bool {
  previous = tokens[..at].last() else return true
  previous.end < tokens[at].start or Bracket.all.any(it => it.open == previous.text)
}

fn is_at_end(tokens: [Token], at: Int) -> Bool {
  next = tokens.get(at + 1) else return true
  tokens[at].end < next.start or is_closer(next) or punctuation.is_any(next.text)
}

fn is_closer(token: Token) -> Bool { Bracket.all.any(it => it.close == token.text) }
