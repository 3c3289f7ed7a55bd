// Suggests a repair, by deleting the marked phrases and mending the sentences around them. The
// author reads the suggestion, and it's judged like any other repair.
import unicode
import ../../share/characters { first_char }
import ../../share/marks { Mark, Span, find_all }
import ../../share/words { Token }
import ./brackets { emptied_pairs }
import ./mending { mend, trimmed }
import ./punctuation

// Returns the title and the body. A reply's title is empty.
pub fn suggest_repair(title: Str, body: Str, marks: [Mark]) -> (Text, Text) {
  var new_title = Text(title), new_body = Text(body)

  // A deletion can bring the words of a phrase together, so this goes on until there are none.
  loop {
    tokens = words.split("{new_title}\n{new_body}")
    phrases = merged(find_all(marks, tokens))
    if phrases.is_empty() { return (trimmed(new_title), trimmed(new_body)) }
    new_body = delete_phrases(new_body, within(phrases, new_title.size + 1, new_body.size))
    new_title = delete_phrases(new_title, within(phrases, 0, new_title.size))
  }
}

// The parts of the spans that are in the `size` bytes from `offset`, counted from there.
fn within(spans: [Span], offset: Size, size: Size) -> List<Span> {
  spans.filter(span => span.end > offset and span.start < offset + size).map(span => Span {
    start: max(span.start, offset) - offset,
    end: min(span.end - offset, size),
  })
}

// Deletes the phrases, along with any brackets that they filled.
fn delete_phrases(text: Str, phrases: [Span]) -> Text {
  tokens = words.split(text)
  spans = merged(phrases + emptied_pairs(tokens, phrases))
  stops = tokens.filter(token => {
    punctuation.is_sentence_end(token.text) and not phrases.any(span => span.has(token.start))
  })

  remnants = List.filled_by(spans.size, index => {
    span = spans[index]
    next_start = spans.get(index + 1)?.start else text.size
    lost_stop(stops, span, text[span.end..]) + text[span.end..next_start]
  })

  mend(text[..(spans.first()?.start else text.size)], remnants)
}

// Puts the spans in order, and makes one of any that overlap or touch.
fn merged(spans: [Span]) -> List<Span> {
  var apart = List<Span>()
  for span in spans.sorted_by(it => it.start) {
    if apart.last() is some(last) and span.start <= last.end {
      apart[apart.size - 1].end = max(last.end, span.end)
    } else {
      apart.push(span)
    }
  }

  apart
}

// If a sentence ended inside a pair that's taken out, as in `I said "get lost." He left`, this
// returns what ended it.
fn lost_stop(stops: [Token], deleted: Span, after: Str) -> Text {
  next = after[(after.bytes.find_where(byte => byte != ' ') else after.size)..]
  is_sentence_over = next.is_empty() or next[0] == '\n' or unicode.is_upper(first_char(next))
  if is_sentence_over {
    stops.last_where(stop => deleted.has(stop.start))?.text else ""
  } else {
    ""
  }
}
