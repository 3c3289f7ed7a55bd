// Suggests a repair, by deleting the marked phrases and mending the sentences around them. The
// author reads the suggestion, and it's judged like any other repair.
import unicode
import ../../share/marks { Mark }
import ../../share/words

pub fn without_phrases(text: Str, marks: [Mark]) -> Text {
  var left = Text(text)

  // A deletion can bring the words of a phrase together, so this goes on until there are none.
  loop {
    tokens = words.split(left)
    spans = marks.flat_map(mark => mark.find(tokens)).sorted_by(span => span.start)
    first = spans.first() else return left.trim()
    var end = first.end
    for span in spans {
      if span.start < end { end = max(end, span.end) }
    }

    left = join(left[..first.start], left[end..])
  }
}

const punctuation = ascii_set(" .,;:!?")

// Joins what came before a deleted phrase to what came after it.
fn join(before: Str, after: Str) -> Text {
  if is_between_sentences(before) {
    return "{before}{capitalized(after[after.bytes.skip(0, punctuation)..])}"
  }

  if after.starts_with(" ") { return "{without_last(before, " ")}{after}" }
  if after.is_empty() or punctuation.has(after[0]) {
    return "{without_last(before, " ,;:")}{after}"
  }

  "{before}{after}"
}

fn is_between_sentences(before: Str) -> Bool {
  without_last(before, " ").bytes.last() is none | some('.' | '!' | '?' | '\n')
}

// Drops any of these characters from the end of the text.
fn without_last(text: Str, unwanted: Str) -> Text {
  var end = text.size
  while end > 0 and unwanted.bytes.has(text[end - 1]) { end -= 1 }
  text[..end]
}

fn capitalized(text: Str) -> Text {
  var out = ""
  for char in text.chars {
    out.push_char(if out.is_empty() { unicode.title_char(char) } else { char })
  }

  out
}
