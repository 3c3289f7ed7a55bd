// Splits a text into the words and signs that marks and repairs are compared by.
import unicode

pub type Kind =
  | word   // An emoji counts as one too.
  | pause  // A period or a comma that directly follows a word.
  | mask   // One of the signs that people mask a word with, as in "a$$" and "f***".
  | sign   // Any other punctuation, or an invisible character.

// `start` and `end` are byte offsets into the text.
pub data Token { kind: Kind, text: Text, start: Size, end: Size }

// A repair may add these freely, so they're only the ones that a reader sees as a gap. Unicode has
// other spaces that are drawn with no width, which would make two words look like one.
const spaces: [Str] = [
  " ", "\n", "\r\n", "\t", "\u{a0}", "\u{2000}", "\u{2001}", "\u{2002}", "\u{2003}", "\u{2004}",
  "\u{2005}", "\u{2006}", "\u{2007}", "\u{2008}", "\u{2009}", "\u{202f}", "\u{205f}", "\u{3000}",
]

// Returns everything in the text but its spaces, in order.
pub fn split(text: Str) -> List<Token> {
  var tokens = List<Token>(), end = 0, is_in_word = false
  for grapheme in unicode.graphemes(text) {
    start = end
    end += grapheme.size
    is_letter = is_spaced_letter(first_char(grapheme))
    if is_in_word and (is_letter or is_joiner(text, start, end)) {
      edit word = tokens[tokens.size - 1]
      word.text.add(grapheme)
      word.end = end
      continue
    }

    is_in_word = is_letter
    if not is_letter and spaces.has(grapheme) { continue }
    follows_word = tokens.last() is some(last) and last.kind == :word and last.end == start
    tokens.push(Token { kind: kind_of(grapheme, follows_word), text: grapheme, start, end })
  }

  tokens
}

// A word is still the original's if only its first letter has changed case, since a deletion can
// move it to the start of a sentence.
pub fn Token.spelling(self) -> Text {
  text = unicode.nfc(@text).replace("’", "'")
  var spelling = ""
  for char in text.chars {
    spelling.push_char(if spelling.is_empty() { unicode.lower_char(char) } else { char })
  }

  spelling
}

// A marked phrase is found in any case.
pub fn Token.search_key(self) -> Text { unicode.name_key(@text).replace("’", "'") }

fn kind_of(grapheme: Str, follows_word: Bool) -> Kind {
  first = first_char(grapheme)
  if unicode.is_word_char(first) or unicode.category(first) == :other_symbol { return :word }
  if first is '*' | '$' | '@' | '#' | '%' | '&' { return :mask }
  if follows_word and grapheme is "." | "," { :pause } else { :sign }
}

// In a script that's written without spaces, each character counts as a word of its own.
fn is_spaced_letter(char: Char) -> Bool {
  unicode.is_word_char(char)
    and unicode.script(char) is not :han | :hiragana | :katakana | :thai | :lao | :khmer | :myanmar
}

// Whether the sign at `start..end` holds a word together, as in "can't" and "1.5". Otherwise a
// deletion could turn those into "can" and "5".
fn is_joiner(text: Str, start: Size, end: Size) -> Bool {
  next = first_char(text[end..])
  match text[start..end] {
    "'" | "’" => is_spaced_letter(next)
    "." | "," => text[start - 1].is_digit() and next.is_digit()
    else => false
  }
}

// An empty text counts as a space.
pub fn first_char(text: Str) -> Char {
  for char in text.chars { return char }
  ' '
}
