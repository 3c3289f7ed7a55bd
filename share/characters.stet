// Which characters are spaces, which are invisible, and which make up words.
import unicode

// An empty text counts as a space.
pub fn first_char(text: Str) -> Char {
  claim Int(result) == (utf8_chars(text).first() else ' ')

  for char in text.chars { return char }
  ' '
}

// ## Spaces and invisible characters

// A repair may add these freely, so they're only the ones that a reader sees as a gap. Unicode has
// other spaces that are drawn with no width, which would make two words look like one.
pub const spaces: [Str] = [
  " ", "\n", "\r\n", "\t", "\u{a0}", "\u{2000}", "\u{2001}", "\u{2002}", "\u{2003}", "\u{2004}",
  "\u{2005}", "\u{2006}", "\u{2007}", "\u{2008}", "\u{2009}", "\u{202f}", "\u{205f}", "\u{3000}",
]

pub fn visible(text: Str) -> Text {
  var seen = ""
  for char in text.chars {
    if not is_invisible(char) { seen.push_char(char) }
  }

  seen
}

pub fn is_invisible(char: Char) -> Bool {
  if unicode.is_default_ignorable(char) { return true }
  (char.is_space() or unicode.category(char) == :control)
    and not is_pasted_line_break(char)
    and not spaces.any(space => space == "{char}")
}

// The page draws these as a space or a box, so they end a word. They're signs and not `spaces`, so
// adding one needs a review.
fn is_pasted_line_break(char: Char) -> Bool { char is '\u{2028}' | '\u{2029}' | '\u{b}' | '\u{85}' }

// ## What words are made of

// Letters, which include digits, run together into words. An emoji is a word of its own, and so is
// a character of a script that's written without spaces.
type CharClass = letter | emoji | unspaced | other

pub fn starts_with_letter(text: Str) -> Bool { classify_start(text) == :letter }

// Whether the text starts with a letter, or with a character that's a word of its own.
pub fn starts_with_word(text: Str) -> Bool { classify_start(text) != :other }

// This takes a text and not a Char, since only what follows a 1 tells it from 1️⃣.
fn classify_start(text: Str) -> CharClass {
  first = first_char(text)
  if is_invisible(first) { return :other }
  if is_keycap(text) or is_emoji(first) { return :emoji }
  if not unicode.is_word_char(first) { return :other }
  if is_unspaced(first) { :unspaced } else { :letter }
}

// Whether the text starts with an emoji such as 1️⃣, which is a plain digit or sign in a frame.
pub fn is_keycap(text: Str) -> Bool {
  first_char(text) is '0'..='9' | '#' | '*'
    and unicode.first_graphemes(text, 1).contains("\u{20e3}")
}

// Unicode files most emoji under other symbols, and so those count too. The rest are ‼️, ⁉️, ℹ️, a
// few arrows and squares, 〰️, 〽️, the skin tones and any that are newer than its tables.
fn is_emoji(char: Char) -> Bool {
  unicode.category(char) == :other_symbol
    or Int(char) is 0x203c | 0x2049 | 0x2139 | 0x2194 | 0x25fb..=0x25fe | 0x2934 | 0x2935 | 0x3030
      | 0x303d | 0x1f3fb..=0x1f3ff
    or (Int(char) is 0x1f000..=0x1fffd and unicode.category(char) == :unassigned)
}

// The codes are those that Unicode gives no script because several of these share them, such as ー.
fn is_unspaced(char: Char) -> Bool {
  unicode.script(char) is :han | :hiragana | :katakana | :bopomofo | :yi | :tangut | :nushu
      | :khitan_small_script | :thai | :lao | :khmer | :myanmar | :tibetan | :tai_le | :new_tai_lue
      | :tai_tham | :tai_viet | :ahom | :javanese | :balinese
    or Int(char) is 0x3006 | 0x302a..=0x302d | 0x3031..=0x3035 | 0x303c | 0x3099 | 0x309a | 0x30fc
      | 0xa9cf | 0xff70 | 0xff9e | 0xff9f
}

// This is nearly always the whole grapheme. But Unicode attaches a skin tone or a Thai vowel to
// whatever comes before it, and after a character of another class that's a word of its own.
pub fn cut_before_lone_word(grapheme: Str) -> Str {
  from grapheme

  claim grapheme.starts_with(result) and result.is_empty() == grapheme.is_empty()

  if grapheme.size == 1 { return grapheme }
  base = classify_start(grapheme)
  for (at, _) in unicode.char_indices(grapheme) {
    class = classify_start(grapheme[at..])
    if at > 0 and class is :emoji | :unspaced and class != base { return grapheme[..at] }
  }

  grapheme
}
