// What a post says. A form shows the message that follows each `where`.
import unicode

pub type Title = Text
  where is_filled(it, 120) and not it.has('\n'), "Enter a title of up to 120 characters."

pub type Body = Text where is_filled(it, 5_000), "Write something, in up to 5,000 characters."

// Only the post that opens a topic has a title. It's hidden and repaired along with the body.
pub data Content { title: Title? = none, body: Body }

// The whole post as one text, which is what's marked and judged.
pub fn Content.text(self) -> Text {
  if @title is some(title) { "{title}\n{@body}" } else { @body }
}

pub fn is_filled(text: Str, max_chars: Int) -> Bool {
  not unicode.trim(text).is_empty() and text.char_count() <= max_chars
}

// The start of a text, on one line, for a list.
pub fn excerpt(text: Str) -> Text { unicode.truncate(unicode.words(text).join(" "), 140) }
