// The phrases that a moderator has marked, and where they are in a text.
import ./content { is_filled }
import ./words { Token }

pub type Phrase = Text where is_filled(it, 300), "Copy out a phrase of up to 300 characters."
pub type Reason = Text where is_filled(it, 300), "Give a reason, in up to 300 characters."

pub data Mark { phrase: Phrase, reason: Reason }

pub const max_marks = 20

pub type Marks = List<Mark> where 1 <= it.size <= max_marks, "Mark from 1 to 20 phrases."

// A range of a text's bytes.
pub data Span { start: Size, end: Size }

pub fn Span.has(self, offset: Int) -> Bool { @start <= offset < @end }

// Returns each place where the phrase is. It's matched by its whole words and its masks, whatever
// their case and whatever other punctuation is between them.
pub fn Mark.find(self, text: [Token]) -> List<Span> {
  claim result.is_empty() == not @appears_in(text)

  phrase = words.split(@phrase)
  find_runs(compared(text, phrase), compared(phrase, phrase))
}

pub fn Mark.is_in(self, text: [Token]) -> Bool {
  claim result == @appears_in(text)

  not @find(text).is_empty()
}

// Returns a mark whose phrase isn't in the text, if there is one.
pub fn first_missing(marks: [Mark], text: Str) -> Mark? {
  tokens = words.split(text)
  marks.first_where(mark => not mark.is_in(tokens))
}

// The marks whose phrases are in the text.
pub fn surviving(marks: [Mark], text: Str) -> List<Mark> {
  tokens = words.split(text)
  marks.filter(mark => mark.is_in(tokens))
}

pub fn quoted(marks: [Mark]) -> Text { marks.map(mark => "“{mark.phrase}”").join(" and ") }

pub fn Mark.not_found(self) -> Text {
  "“{@phrase}” isn't in the post. Copy out whole words, just as they're written."
}

pub spec fn Mark.appears_in(self, text: [Token]) -> Bool {
  phrase = words.split(@phrase)
  has_run(compared(text, phrase), compared(phrase, phrase))
}

// What's between a term and the one before it. It's `space` if there's any space there.
type Gap = nothing | punctuation | space

// A token that counts in a search for a phrase.
data Term { search_key: Text, is_mask: Bool, gap: Gap, follows_mask: Bool, span: Span }

// A phrase that has no words, such as "(((", is matched sign by sign, so that any post can be
// marked. It has no word to mask, so all its signs count alike.
fn compared(tokens: [Token], phrase: [Token]) -> List<Term> {
  has_words = phrase.any(token => token.kind == :word)
  var terms = List<Term>(), gap = Gap.space
  for at, token in tokens {
    if at > 0 and tokens[at - 1].end < token.start { gap = :space }
    if has_words and token.kind is :pause | :sign {
      if gap == :nothing { gap = :punctuation }
      continue
    }

    terms.push(Term {
      search_key: token.search_key(),
      is_mask: has_words and token.kind == :mask,
      gap,
      follows_mask: terms.last()?.is_mask == true,
      span: Span { start: token.start, end: token.end },
    })

    gap = :nothing
  }

  terms
}

// Whether this term of a phrase continues a masked word. A space or another mask before it would
// make a different word, so "a$$" isn't in "a $$ menu".
fn Term.is_tied(self) -> Bool { @gap == :nothing and (@is_mask or @follows_mask) }

fn Term.matches(self, found: Term) -> Bool {
  @search_key == found.search_key and not (@is_tied() and found.gap == :space)
}

// Elsewhere an extra mask is only punctuation, so "you a$$" is in "*you* a$$".
fn Term.may_skip(self, found: Term) -> Bool { found.is_mask and not @is_tied() }

spec fn has_run(text: [Term], run: [Term]) -> Bool {
  run.size > 0 and any at in 0..text.size {
    run[0].matches(text[at]) and begins_with(text[at + 1..], run[1..])
  }
}

spec fn begins_with(text: [Term], run: [Term]) -> Bool {
  if run.is_empty() { return true }
  if text.is_empty() { return false }
  (run[0].matches(text[0]) and begins_with(text[1..], run[1..]))
    or (run[0].may_skip(text[0]) and begins_with(text[1..], run))
}

fn find_runs(text: [Term], run: [Term]) -> List<Span> {
  claim result.is_empty() == not has_run(text, run)

  var spans = List<Span>()
  if run.is_empty() { return spans }
  ends = run_ends(text, run[1..])
  for at, term in text {
    if run[0].matches(term) and ends[at + 1] is some(end) {
      spans.push(Span { start: term.span.start, end: text[end - 1].span.end })
    }
  }

  spans
}

// For each position where the rest of the text begins with the run, gives where the run ends. It
// works back from the run's last term, so that a long row of masks isn't searched again and again.
fn run_ends(text: [Term], run: [Term]) -> List<Int?> {
  claim result.size == text.size + 1
  claim every at in 0..=text.size { (result[at] is not none) == begins_with(text[at..], run) }

  var ends = List.filled_by(text.size + 1, at => some(Int(at)))
  for wanted in reverse run {
    rest = replace(edit ends, List.filled(text.size + 1, none))
    for at, found in reverse text {
      if rest[at + 1] is not none and wanted.matches(found) {
        ends[at] = rest[at + 1]
      } else if wanted.may_skip(found) {
        ends[at] = ends[at + 1]
      }
    }
  }

  ends
}
