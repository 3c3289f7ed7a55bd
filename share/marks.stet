// The phrases that a moderator has marked, and where they are in a text.
part proofs/marks

import ./content { is_filled }
import ./words { Token }

pub type Phrase = Text where is_filled(it, 300), "Copy out a phrase of up to 300 characters."
pub type Reason = Text where is_filled(it, 300), "Give a reason, in up to 300 characters."

pub data Mark { phrase: Phrase, reason: Reason }

pub const max_marks = 20

pub type Marks = List<Mark> where 1 <= it.size <= max_marks, "Mark from 1 to 20 phrases."

// A range of a text's bytes.
pub data Span { start: Size, end: Size }

pub fn Span.has(self, offset: Int) -> Bool { @start <= offset < @end }

// Returns each place where the phrase is. It's matched by its whole words and its masks, whatever
// their case, their final 's and the other punctuation between them.
pub fn Mark.find(self, text: [Token]) -> List<Span> {
  claim every span: Span { result.has(span) == @is_at(text, span) }
  claim result.is_empty() == not @appears_in(text)

  phrase = words.split(@phrase)
  find_runs(compared(text, phrase), sought(phrase))
}

pub fn Mark.is_in(self, text: [Token]) -> Bool {
  claim result == @appears_in(text)

  not @find(text).is_empty()
}

// Each place where any of the phrases is. These may overlap.
pub fn find_all(marks: [Mark], text: [Token]) -> List<Span> {
  claim every offset: Int {
    result.any(span => span.has(offset)) == is_highlighted(text, marks, offset)
  }

  spans = marks.flat_map(mark => mark.find(text))
  prove every mark in marks {
    every span in mark.find(text) { spans.has(span) }
  }

  prove every span in spans {
    any mark in marks { mark.find(text).has(span) }
  }

  prove every mark in marks {
    every span: Span {
      if mark.is_at(text, span) { spans.has(span) }
    }
  }

  spans
}

// Returns a mark whose phrase isn't in the text, if there is one.
pub fn first_missing(marks: [Mark], text: Str) -> Mark? {
  claim (result is none) == every mark in marks { mark.appears_in(words.split(text)) }

  tokens = words.split(text)
  marks.first_where(mark => not mark.is_in(tokens))
}

// The marks whose phrases are in the text.
pub fn surviving(marks: [Mark], text: Str) -> List<Mark> {
  claim result.is_empty() == every mark in marks { not mark.appears_in(words.split(text)) }

  tokens = words.split(text)
  marks.filter(mark => mark.is_in(tokens))
}

pub fn quoted(marks: [Mark]) -> Text { marks.map(mark => "“{mark.phrase}”").join(" and ") }

pub fn Mark.not_found(self) -> Text {
  "“{@phrase}” isn't in the post. Copy out whole words, just as they're written."
}

pub spec fn Mark.appears_in(self, text: [Token]) -> Bool {
  phrase = words.split(@phrase)
  has_run(compared(text, phrase), sought(phrase))
}

// Whether the span begins with the phrase's first word or mask, and ends as soon as it has them
// all.
pub spec fn Mark.is_at(self, text: [Token], span: Span) -> Bool {
  phrase = words.split(@phrase)
  is_place(compared(text, phrase), sought(phrase), span)
}

pub spec fn is_highlighted(text: [Token], marks: [Mark], offset: Int) -> Bool {
  any mark in marks {
    any span: Span { mark.is_at(text, span) and span.start <= offset < span.end }
  }
}

// What's between a term and the one before it. It's `space` if there's any space there.
type Gap = nothing | punctuation | space

// A token that counts in a search for a phrase. An *ending* is the s of a final 's that was split
// off its word, and is in that word's span too.
data Term {
  search_key: Text,
  is_mask: Bool,
  gap: Gap,
  follows_mask: Bool,
  is_ending: Bool,
  span: Span,
}

// What a phrase is matched by. One that has no words, such as "(((", has no word to mask, so all
// its signs count alike. Those with no search key count only if it has no others, so that any post
// can be marked.
type Basis = words | signs | anything

fn basis_of(phrase: [Token]) -> Basis {
  claim (result == :words) == any token in phrase { token.kind == :word }

  if phrase.any(token => token.kind == :word) { return :words }
  if phrase.any(token => token.has_search_key()) { :signs } else { :anything }
}

fn sought(phrase: [Token]) -> List<Term> {
  compared(phrase, phrase).filter(term => not term.is_ending)
}

fn compared(tokens: [Token], phrase: [Token]) -> List<Term> {
  spec basis = basis_of(phrase)
  spec counted = counted_before(tokens, tokens.size, basis)
  claim result.size == counted.size
  claim every index, term in result { term.stands_for(tokens, counted[index], basis) }
  claim every index, term in result {
    term.follows_mask == (index > 0 and result[index - 1].is_mask)
  }

  claim every index, term in result {
    term.is_ending == (index > 0 and result[index - 1].span.has(term.span.start))
  }

  matched_by = basis_of(phrase)
  var terms = List<Term>(), gap = Gap.space
  for at, token in tokens {
    invariant terms.size == counted_before(tokens, at, basis).size
    invariant every index, term in terms {
      term.stands_for(tokens, counted_before(tokens, at, basis)[index], basis)
    }

    invariant (gap == :nothing) == counts(tokens, at - 1, basis)
    invariant if gap != :nothing {
      (gap == :space) == (gap_before(tokens, at - 1, basis) == :space)
    }

    if at > 0 and tokens[at - 1].end < token.start { gap = :space }
    if token.kind is :pause | :sign
        and (matched_by == :words or (matched_by == :signs and not token.has_search_key())) {
      prove not counts(tokens, at, basis)
      if gap == :nothing { gap = :punctuation }
      continue
    }

    terms.push(Term {
      search_key: token.search_key(),
      is_mask: matched_by == :words and token.kind == :mask,
      gap,
      follows_mask: terms.last()?.is_mask == true,
      is_ending: terms.last()?.span.has(token.start) == true,
      span: Span {
        start: token.start,
        end: if matched_by == :words { words.end_with_ending(tokens, at) } else { token.end },
      },
    })

    prove counts(tokens, at, basis) and terms[terms.size - 1].stands_for(tokens, at, basis)
    gap = :nothing
  }

  terms
}

spec fn counted_before(tokens: [Token], end: Int, basis: Basis) -> [Int] {
  range_list(0, end).filter(at => counts(tokens, at, basis))
}

spec fn counts(tokens: [Token], at: Int, basis: Basis) -> Bool {
  tokens.get(at) is some(token)
    and (token.kind is :word | :mask
      or (basis == :signs and token.has_search_key())
      or basis == :anything)
}

spec fn Term.stands_for(self, tokens: [Token], at: Int, basis: Basis) -> Bool {
  opaque

  token = tokens.get(at) else return false
  @search_key == token.search_key()
    and @span.start == token.start
    and @span.end == (if basis == :words { words.end_with_ending(tokens, at) } else { token.end })
    and @is_mask == (basis == :words and token.kind == :mask)
    and @gap == gap_before(tokens, at, basis)
}

spec fn gap_before(tokens: [Token], at: Int, basis: Basis) -> Gap {
  if not (0 < at < tokens.size) or tokens[at - 1].end < tokens[at].start { return :space }
  if counts(tokens, at - 1, basis) { return :nothing }
  if gap_before(tokens, at - 1, basis) == :space { :space } else { :punctuation }
}

// Whether this term of a phrase continues a masked word. A space or another mask before it would
// make a different word, so "a$$" isn't in "a $$ menu".
fn Term.is_tied(self) -> Bool { @gap == :nothing and (@is_mask or @follows_mask) }

fn Term.matches(self, found: Term) -> Bool {
  @search_key == found.search_key and not (@is_tied() and found.gap == :space)
}

// Elsewhere an extra mask is only punctuation, so "you a$$" is in "*you* a$$".
fn Term.may_skip(self, found: Term) -> Bool {
  found.is_ending or (found.is_mask and not @is_tied())
}

spec fn has_run(text: [Term], run: [Term]) -> Bool {
  any first in 0..text.size {
    any end in first + 1..=text.size { is_run(text, run, first, end) }
  }
}

spec fn is_place(text: [Term], run: [Term], span: Span) -> Bool {
  any first in 0..text.size {
    any end in first + 1..=text.size {
      is_shortest_run(text, run, first, end)
        and span.start == text[first].span.start
        and span.end == text[end - 1].span.end
    }
  }
}

spec fn is_shortest_run(text: [Term], run: [Term], first: Int, end: Int) -> Bool {
  is_run(text, run, first, end)
    and every sooner in first..end { not is_run(text, run, first, sooner) }
}

// Whether `text[first..end]` is the run, with nothing to spare at either end.
spec fn is_run(text: [Term], run: [Term], first: Int, end: Int) -> Bool {
  run.size > 0
    and 0 <= first < text.size
    and run[0].matches(text[first])
    and completes(text, run, 1, first + 1, end)
}

// Whether `text[at..end]` is what's left of the run after its first `done` terms.
spec fn completes(text: [Term], run: [Term], done: Int, at: Int, end: Int) -> Bool {
  decreases text.size - at
  claim if result { at <= end <= text.size }

  if done == run.size { return at == end and end <= text.size }
  if not (0 <= done < run.size and 0 <= at < text.size) { return false }
  (run[done].matches(text[at]) and completes(text, run, done + 1, at + 1, end))
    or (run[done].may_skip(text[at]) and completes(text, run, done, at + 1, end))
}

fn find_runs(text: [Term], run: [Term]) -> List<Span> {
  claim every span: Span { result.has(span) == is_place(text, run, span) }
  claim result.is_empty() == not has_run(text, run)

  var spans = List<Span>()
  if run.is_empty() { return spans }
  ends = run_ends(text, run)
  for at, term in text {
    invariant every span in spans { is_place(text, run, span) }
    invariant every first in 0..at {
      every end in first + 1..=text.size {
        if is_shortest_run(text, run, first, end) {
          spans.has(Span { start: text[first].span.start, end: text[end - 1].span.end })
        }
      }
    }

    invariant if spans.is_empty() {
      every first in 0..at {
        every end in first + 1..=text.size { not is_run(text, run, first, end) }
      }
    }

    proof eager_end_is_shortest(text, run, at)
    if run[0].matches(term) and ends[at + 1] is some(end) {
      spans.push(Span { start: term.span.start, end: text[end - 1].span.end })
    }
  }

  prove if not spans.is_empty() { is_place(text, run, spans[0]) }
  spans
}

// For each position, gives where the run ends if its first term came just before there. It works
// back from the run's last term, so that a long row of masks isn't searched again and again.
fn run_ends(text: [Term], run: [Term]) -> List<Int?> {
  require run.size > 0
  claim result.size == text.size + 1
  claim every at in 0..=text.size { result[at] == eager_end(text, run, 1, at) }

  var ends = List.filled_by(text.size + 1, at => some(Int(at)))
  for done in reverse 1..run.size {
    invariant ends.size == text.size + 1
    invariant every at in 0..=text.size { ends[at] == eager_end(text, run, done, at) }

    wanted = run[done]
    rest = replace(edit ends, List.filled(text.size + 1, none))
    for at, found in reverse text {
      invariant ends.size == text.size + 1
      invariant every later in at..=text.size { ends[later] == eager_end(text, run, done, later) }
      invariant every earlier in 0..at { ends[earlier] is none }

      if rest[at + 1] is not none and wanted.matches(found) {
        ends[at] = rest[at + 1]
      } else if wanted.may_skip(found) {
        ends[at] = ends[at + 1]
      }
    }
  }

  ends
}
