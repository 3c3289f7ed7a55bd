// Closes the gaps that deletions leave in a text. It drops the punctuation that they strand, and
// gives a new first word its capital, within the two rules that README.md gives and that are below.
import unicode
import ../../share/characters { first_char, visible }
import ../../share/words
import ./punctuation

// `opening` came before the first deletion, and each remnant is what's left after one.
pub fn mend(opening: Str, remnants: [Text]) -> Text {
  // A deletion can fall inside a link or an address, so the second rule reads past a remnant's end.
  unmended = remnants.join("")
  var mended = Text(opening), at = 0
  for remnant in remnants {
    mended = if is_between_sentences(mended) {
      stranded = leading(remnant, strandable)
      keeps_case = keeps_its_case(unmended[at + stranded.size..])
      start_sentence(mended, stranded, remnant[stranded.size..], keeps_case)
    } else {
      continue_sentence(mended, remnant)
    }

    at += remnant.size
  }

  mended
}

// What may be left over before a sentence's new first word.
const strandable = " {punctuation.all}"

fn is_between_sentences(before: Str) -> Bool {
  last = drop_trailing(before, " ").bytes.last() else return true
  last == '\n' or punctuation.sentence_ends.has(last)
}

fn start_sentence(before: Str, stranded: Str, rest: Str, keeps_case: Bool) -> Text {
  if attached_run(stranded, rest) is some(run) {
    gap = if before.bytes.last() is none | some(' ' | '\n') { "" } else { " " }
    return "{before}{gap}{run}{rest}"
  }

  kept_apart(before, if keeps_case { rest } else { capitalized(rest) })
}

// Where both sides have a space or punctuation, what came after the deletion is kept.
fn continue_sentence(before: Str, after: Str) -> Text {
  if after.starts_with(" ") { return "{drop_trailing(before, " ")}{after}" }
  if after.is_empty() or punctuation.all.has(after[0]) {
    return kept_apart(drop_trailing(before, clause_gap), after)
  }

  kept_apart(before, after)
}

const clause_gap = " {punctuation.clause_ends}"

// ## The two rules that protect what wasn't marked

// The first rule: a run of punctuation stays if it has a space before it and touches something
// that's kept after it, as in ".5%" and ":)". Returns that run, which is the end of `stranded`.
fn attached_run(stranded: Str, rest: Str) -> Text? {
  run = try stranded.cut_last(' ').1
  if run.is_empty() or first_char(rest).is_space() { none } else { run }
}

// The second rule: no capital is given where the text up to the next space already has a capital, a
// / or an @, as in "mW", a link or an address.
fn keeps_its_case(text: Str) -> Bool {
  for char in text.chars {
    if char.is_space() { return false }
    if char is '/' | '@' or unicode.category(char) is :uppercase_letter | :titlecase_letter {
      return true
    }
  }

  false
}

// ## Making no new word
// One would send the repair to review.

// Some letters are left small, such as the Turkish ı, whose capital would count as a new word.
fn capitalized(text: Str) -> Text {
  var out = ""
  for char in text.chars {
    out.push_char(if out.is_empty() { unicode.title_char(char) } else { char })
  }

  if first_spelling(out) == first_spelling(text) { out } else { text }
}

fn first_spelling(text: Str) -> Text? { words.split(text).first()?.spelling() }

// Puts a space between the two if they'd run into one word. Two visible characters on each side are
// enough to tell, even for "can't" and "1.5".
fn kept_apart(before: Str, after: Str) -> Text {
  (end, start) = (last_two_visible(before), unicode.first_graphemes(visible(after), 2))
  would_run_together = words.split("{end}{start}").any(token => token.start < end.size < token.end)
  if would_run_together { "{before} {after}" } else { "{before}{after}" }
}

fn last_two_visible(text: Str) -> Text {
  var end = text.size, found = ""
  while end > 0 and unicode.grapheme_count(found) < 2 {
    start = unicode.grapheme_start(text, end - 1)
    found = visible(text[start..end]) + found
    end = start
  }

  found
}

// ## The ends of a text

pub fn trimmed(text: Str) -> Text { drop_trailing(text[leading(text, blank).size..], blank) }

const blank = " \t\r\n"

// The run of these characters that the text starts with, but not one that carries an accent.
fn leading(text: Str, chars: Str) -> Text {
  first_other = text.bytes.find_where(byte => not chars.has(byte)) else text.size
  text[..unicode.grapheme_start(text, first_other)]
}

fn drop_trailing(text: Str, chars: Str) -> Text {
  var end = text.size
  while end > 0 and chars.has(text[end - 1]) { end -= 1 }
  text[..end]
}
