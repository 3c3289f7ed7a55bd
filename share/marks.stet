// The phrases that a moderator has marked, and where they are in a text.
import ./content { is_filled }
import ./words { Token }

pub type Phrase = Text where is_filled(it, 300), "Copy out a phrase of up to 300 characters."
pub type Reason = Text where is_filled(it, 300), "Give a reason, in up to 300 characters."

pub data Mark { phrase: Phrase, reason: Reason }

pub const max_marks = 20

pub type Marks = List<Mark> where 1 <= it.size <= max_marks, "Mark from 1 to 20 phrases."

// A range of a text's bytes.
pub data Span { start: Size, end: Size }

pub fn Span.has(self, offset: Int) -> Bool { @start <= offset < @end }

// Returns each place where the phrase is. It's matched by whole words, whatever their case and
// whatever spaces or punctuation are between them.
pub fn Mark.find(self, text: [Token]) -> List<Span> {
  claim result.is_empty() == not @appears_in(text)

  phrase = words.split(@phrase)
  wanted = keys_of(compared(phrase, phrase))
  searched = compared(text, phrase)
  find_runs(keys_of(searched), wanted)
    .map(at => Span { start: searched[at].start, end: searched[at + wanted.size - 1].end })
}

pub fn Mark.is_in(self, text: [Token]) -> Bool {
  claim result == @appears_in(text)

  not @find(text).is_empty()
}

// Returns a mark whose phrase isn't in the text, if there is one.
pub fn first_missing(marks: [Mark], text: Str) -> Mark? {
  tokens = words.split(text)
  marks.first_where(mark => not mark.is_in(tokens))
}

// The marks whose phrases are in the text.
pub fn surviving(marks: [Mark], text: Str) -> List<Mark> {
  tokens = words.split(text)
  marks.filter(mark => mark.is_in(tokens))
}

pub fn quoted(marks: [Mark]) -> Text { marks.map(mark => "“{mark.phrase}”").join(" and ") }

pub fn Mark.not_found(self) -> Text {
  "“{@phrase}” isn't in the post. Copy out whole words, just as they're written."
}

pub spec fn Mark.appears_in(self, text: [Token]) -> Bool {
  phrase = words.split(@phrase)
  has_run(keys_of(compared(text, phrase)), keys_of(compared(phrase, phrase)))
}

// A phrase that has no words, such as "(((", is matched sign by sign, so that any post can be
// marked.
fn compared(tokens: [Token], phrase: [Token]) -> List<Token> {
  has_words = phrase.any(token => token.kind == :word)
  tokens.filter(token => token.kind == :word or not has_words)
}

fn keys_of(tokens: [Token]) -> List<Text> { tokens.map(token => token.search_key()) }

spec fn has_run(keys: [Text], run: [Text]) -> Bool {
  run.size > 0 and any at in 0..=keys.size - run.size { keys[at..at + run.size] == run }
}

fn find_runs(keys: [Text], run: [Text]) -> List<Int> {
  claim result.is_empty() == not has_run(keys, run)

  var starts = List<Int>()
  if run.is_empty() { return starts }
  for at in 0..=keys.size - run.size {
    if keys[at..at + run.size] == run { starts.push(at) }
  }

  starts
}
