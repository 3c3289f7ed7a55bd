// Suggests a repair, by deleting the marked phrases and mending the sentences around them. The
// author reads the suggestion, and it's judged like any other repair.
import unicode
import ../../share/characters { first_char, visible }
import ../../share/marks { Mark, Span, find_all }
import ../../share/words { Token }
import ./brackets { emptied_pairs }

// Returns the title and the body. A reply's title is empty.
pub fn suggest_repair(title: Str, body: Str, marks: [Mark]) -> (Text, Text) {
  var new_title = Text(title), new_body = Text(body)

  // A deletion can bring the words of a phrase together, so this goes on until there are none.
  loop {
    tokens = words.split("{new_title}\n{new_body}")
    phrases = merged(find_all(marks, tokens))
    if phrases.is_empty() { return (trimmed(new_title), trimmed(new_body)) }
    new_body = without(new_body, within(phrases, new_title.size + 1, new_body.size))
    new_title = without(new_title, within(phrases, 0, new_title.size))
  }
}

// The parts of the spans that are in the `size` bytes from `offset`, counted from there.
fn within(spans: [Span], offset: Size, size: Size) -> List<Span> {
  spans.filter(span => span.end > offset and span.start < offset + size).map(span => Span {
    start: max(span.start, offset) - offset,
    end: min(span.end - offset, size),
  })
}

// Deletes the phrases, along with any brackets that they filled.
fn without(text: Str, phrases: [Span]) -> Text {
  tokens = words.split(text)
  spans = merged(phrases + emptied_pairs(tokens, phrases))
  stops =
    tokens.filter(it => it.text is "." | "!" | "?" and not phrases.any(span => span.has(it.start)))
  var kept = Text(text[..(spans.first()?.start else text.size)])
  pieces = List.filled_by(spans.size, index => {
    span = spans[index]
    next_start = spans.get(index + 1)?.start else text.size
    lost_stop(stops, span, text[span.end..]) + text[span.end..next_start]
  })

  for index, piece in pieces { kept = join(kept, piece, later: pieces[index + 1..]) }

  kept
}

// Puts the spans in order, and makes one of any that overlap or touch.
fn merged(spans: [Span]) -> List<Span> {
  var apart = List<Span>()
  for span in spans.sorted_by(it => it.start) {
    if apart.last() is some(last) and span.start <= last.end {
      apart[apart.size - 1].end = max(last.end, span.end)
    } else {
      apart.push(span)
    }
  }

  apart
}

// If a sentence ended inside a pair that's taken out, as in `I said "get lost." He left`, this
// returns what ended it.
fn lost_stop(stops: [Token], deleted: Span, after: Str) -> Text {
  next = after[after.bytes.skip(0, spaces)..]
  is_sentence_over = next.is_empty() or next[0] == '\n' or unicode.is_upper(first_char(next))
  if is_sentence_over {
    stops.last_where(stop => deleted.has(stop.start))?.text else ""
  } else {
    ""
  }
}

const spaces = ascii_set(" ")
const punctuation = " .,;:!?"

// Joins what came before a deleted phrase to what came after it, as far as the next one. `later`
// has what's kept beyond that.
fn join(before: Str, after: Str, later: [Text]) -> Text {
  if is_between_sentences(before) { return start_sentence(before, after, later) }
  if after.starts_with(" ") { return "{without_last(before, " ")}{after}" }
  if after.is_empty() or punctuation.bytes.has(after[0]) {
    return kept_apart(without_last(before, " ,;:"), after)
  }

  kept_apart(before, after)
}

// Drops the punctuation that the deletion has stranded, and gives a capital where that's safe.
fn start_sentence(before: Str, after: Str, later: [Text]) -> Text {
  rest = without_first(after, punctuation)
  run = after[..after.size - rest.size].cut_last(' ').1 else ""

  // Such a run belongs to what it touches, as in ".5%" and ":)".
  if not run.is_empty() and not first_char(rest).is_space() {
    gap = if before.bytes.last() is none | some(' ' | '\n') { "" } else { " " }
    return "{before}{gap}{run}{rest}"
  }

  kept_apart(before, if keeps_its_case(rest, later) { rest } else { capitalized(rest) })
}

// Whether the text up to the next space may be a unit such as "mW", a link or an address.
fn keeps_its_case(text: Str, later: [Text]) -> Bool {
  for at in 0..=later.size {
    for char in (if at == 0 { text } else { later[at - 1][..] }).chars {
      if char.is_space() { return false }
      if char is '/' | '@' or unicode.category(char) is :uppercase_letter | :titlecase_letter {
        return true
      }
    }
  }

  false
}

// Puts a space between the two if they'd run into one word. Two visible characters on each side are
// enough to tell, even for "can't" and "1.5".
fn kept_apart(before: Str, after: Str) -> Text {
  (end, start) = (last_two_visible(before), unicode.first_graphemes(visible(after), 2))
  would_run_together = words.split("{end}{start}").any(token => token.start < end.size < token.end)
  if would_run_together { "{before} {after}" } else { "{before}{after}" }
}

fn last_two_visible(text: Str) -> Text {
  var end = text.size, found = ""
  while end > 0 and unicode.grapheme_count(found) < 2 {
    start = unicode.grapheme_start(text, end - 1)
    found = visible(text[start..end]) + found
    end = start
  }

  found
}

fn is_between_sentences(before: Str) -> Bool {
  without_last(before, " ").bytes.last() is none | some('.' | '!' | '?' | '\n')
}

fn trimmed(text: Str) -> Text { without_last(without_first(text, " \t\r\n"), " \t\r\n") }

// Drops any of these characters from the start of the text, but not one that carries an accent.
fn without_first(text: Str, unwanted: Str) -> Text {
  first_wanted = text.bytes.find_where(byte => not unwanted.bytes.has(byte)) else text.size
  text[unicode.grapheme_start(text, first_wanted)..]
}

// Drops any of these characters from the end of the text.
fn without_last(text: Str, unwanted: Str) -> Text {
  var end = text.size
  while end > 0 and unwanted.bytes.has(text[end - 1]) { end -= 1 }
  text[..end]
}

// Some letters are left small, such as the Turkish ı, whose capital would count as a new word.
fn capitalized(text: Str) -> Text {
  var out = ""
  for char in text.chars {
    out.push_char(if out.is_empty() { unicode.title_char(char) } else { char })
  }

  if first_spelling(out) == first_spelling(text) { out } else { text }
}

fn first_spelling(text: Str) -> Text? { words.split(text).first()?.spelling() }
