// Splits a text into the words and signs that marks and repairs are compared by.
import unicode

pub type Kind =
  | word   // An emoji counts as one too.
  | pause  // A period or a comma that directly follows a word.
  | mask   // One of the signs that people mask a word with, as in "a$$" and "f***".
  | sign   // Any other punctuation, a pasted line break, or something invisible between words.

// `start` and `end` are byte offsets into the text.
pub data Token { kind: Kind, text: Text, start: Size, end: Size }

// A repair may add these freely, so they're only the ones that a reader sees as a gap. Unicode has
// other spaces that are drawn with no width, which would make two words look like one.
const spaces: [Str] = [
  " ", "\n", "\r\n", "\t", "\u{a0}", "\u{2000}", "\u{2001}", "\u{2002}", "\u{2003}", "\u{2004}",
  "\u{2005}", "\u{2006}", "\u{2007}", "\u{2008}", "\u{2009}", "\u{202f}", "\u{205f}", "\u{3000}",
]

// Returns everything in the text but its spaces, in order.
pub fn split(text: Str) -> List<Token> {
  // A repair could add whatever was left out, or was called a pause, with no review.
  claim every token in result { token.is_cut_from(text) }
  claim skips_only_spaces(result, text)
    and is_spacing(text, end_before(result, result.size), text.size)
  claim pauses_follow_words(result)

  // If a word were cut in two, a repair could make new words of its pieces.
  claim keeps_words_whole(result)
  claim every token in result { token.has_right_kind() }

  var tokens = List<Token>(), end = 0, grapheme_end = 0, is_in_word = false
  while end < text.size {
    invariant is_spacing(text, end_before(tokens, tokens.size), end)
    invariant if is_in_word {
      tokens.last() is some(last)
        and last.end == end
        and last.kind == :word
        and unicode.is_word_char(first_char(last.text))
        and not ends_in_word(tokens[..tokens.size - 1], last.start)
    } else {
      not ends_in_word(tokens, end)
    }

    invariant grapheme_end <= text.size
    invariant pauses_follow_words(tokens)
    invariant keeps_words_whole(tokens)

    start = end
    joiner = if is_in_word { joiner_size(text, start) } else { 0 }
    if grapheme_end <= start {
      grapheme_end = start + unicode.first_graphemes(text[start..], 1).size
    }

    piece = if joiner > 0 {
      text[start..start + joiner]
    } else {
      first_piece(text[start..grapheme_end])
    }

    end += piece.size
    prove start < end <= text.size and piece.bytes == text.bytes[start..end]
    is_letter = first_class(piece) == :letter
    if is_in_word and (is_letter or joiner > 0) {
      edit word = tokens[tokens.size - 1]
      proof utf8_chars_join(word.text, piece)
      spec begun = word.text
      word.text.add(piece)
      prove first_char(word.text) == first_char(begun)
      word.end = end
      continue
    }

    is_in_word = is_letter
    if not is_letter and spaces.has(piece) { continue }
    follows_word = tokens.last() is some(last) and last.kind == :word and last.end == start
    tokens.push(Token { kind: kind_of(piece, follows_word), text: piece, start, end })
  }

  tokens
}

spec fn Token.is_cut_from(self, text: [u8]) -> Bool {
  @start < @end <= text.size and @text.bytes == text[@start..@end]
}

spec fn skips_only_spaces(tokens: [Token], text: [u8]) -> Bool {
  every at, token in tokens { is_spacing(text, end_before(tokens, at), token.start) }
}

spec fn end_before(tokens: [Token], at: Int) -> Int { tokens.get(at - 1)?.end else 0 }

// Whether the text has nothing but spaces in `start..end`.
spec fn is_spacing(text: [u8], start: Int, end: Int) -> Bool {
  decreases end

  0 <= start <= end <= text.size
    and (start == end or any cut in start..end {
      spaces.any(space => space.bytes == text[cut..end]) and is_spacing(text, start, cut)
    })
}

spec fn pauses_follow_words(tokens: [Token]) -> Bool {
  every at, token in tokens {
    (token.kind == :pause)
      == (token.text is "." | ","
        and at > 0
        and tokens[at - 1].kind == :word
        and tokens[at - 1].end == token.start)
  }
}

spec fn keeps_words_whole(tokens: [Token]) -> Bool {
  every at in 1..tokens.size {
    if tokens[at - 1].starts_with_letter() and tokens[at].starts_with_letter() {
      tokens[at - 1].end < tokens[at].start
    }
  }
}

spec fn ends_in_word(tokens: [Token], at: Int) -> Bool {
  tokens.last() is some(last) and last.end >= at and last.starts_with_letter()
}

// A search for a phrase passes over punctuation, so neither of these may be taken for that.
spec fn Token.has_right_kind(self) -> Bool {
  first = first_char(@text)
  (if unicode.is_word_char(first) and not is_invisible(first) { @kind == :word })
    and (@kind == :mask) == (first is '*' | '$' | '@' | '#' | '%' | '&' and not is_keycap(@text))
}

spec fn Token.starts_with_letter(self) -> Bool { first_class(@text) == :letter }

// A word is still the original's if only its first letter has changed case, since a deletion can
// move it to the start of a sentence.
pub fn Token.spelling(self) -> Text {
  spec written = unicode.nfc(@text).replace("’", "'")
  claim if not written.is_empty() {
    utf8_chars(result) == [Int(unicode.lower_char(first_char(written)))] + utf8_chars(written)[1..]
  }

  text = unicode.nfc(@text).replace("’", "'")
  var spelling = ""
  for char in text.chars {
    invariant if spelling.is_empty() {
      _rest == text
    } else {
      utf8_chars(text).size > 0
        and utf8_chars(spelling) + utf8_chars(_rest)
          == [Int(unicode.lower_char(first_char(text)))] + utf8_chars(text)[1..]
    }

    spelling.push_char(if spelling.is_empty() { unicode.lower_char(char) } else { char })
  }

  spelling
}

// A marked word is found in any case, whatever invisible characters it has, and with or without a
// final 's.
pub fn Token.search_key(self) -> Text {
  var key = unicode.name_key(with_plain_i(visible(@text))).replace("’", "'")
  while key.ends_with("'s") { key.truncate(key.size - 2) }
  key
}

// The capital of i is İ in Turkish, where I belongs to ı. A post doesn't say what language it's in,
// so all four are one letter. In NFD, İ is an I with a dot among its accents.
fn with_plain_i(text: Str) -> Text {
  if not (text.contains("ı") or text.contains("İ") or text.contains("\u{307}")) { return text }
  var plain = "", is_on_i = false
  for char in unicode.nfd(text).chars {
    if unicode.mark_category(char) is none { is_on_i = char is 'i' | 'ı' | 'I' }
    if is_on_i and char == '\u{307}' { continue }
    plain.push_char(if char == 'ı' { 'i' } else { char })
  }

  plain
}

// Where the word or mask at this position ends, with any final 's. That's in the same token in
// "Smith's", but is split off in "a$$'s", "李明's", "Jr.'s", "Yahoo!'s" and "C++'s".
pub fn end_with_ending(tokens: [Token], at: Int) -> Size {
  var between = ""
  for next in at + 1..tokens.size {
    token = tokens[next]
    if tokens[next - 1].end < token.start { break }
    if token.kind is :word | :mask {
      is_attached = between.strip_suffix("'")?.bytes.all(byte => byte is '.' | '!' | '+') == true
      if is_attached and token.search_key() == "s" { return token.end }
      break
    }

    between.add(token.search_key())
  }

  tokens[at].end
}

// A pasted line break has no search key either, so any phrase is found across one.
pub fn Token.shows(self) -> Bool { not @search_key().is_empty() }

pub fn visible(text: Str) -> Text {
  var seen = ""
  for char in text.chars {
    if not is_invisible(char) { seen.push_char(char) }
  }

  seen
}

fn is_invisible(char: Char) -> Bool {
  if unicode.is_default_ignorable(char) { return true }
  (char.is_space() or unicode.category(char) == :control)
    and not is_pasted_line_break(char)
    and not spaces.any(space => space == "{char}")
}

// The page draws these as a space or a box, so they end a word. They're signs and not `spaces`, so
// adding one needs a review.
fn is_pasted_line_break(char: Char) -> Bool { char is '\u{2028}' | '\u{2029}' | '\u{b}' | '\u{85}' }

fn kind_of(piece: Str, follows_word: Bool) -> Kind {
  if first_class(piece) != :other { return :word }
  if first_char(piece) is '*' | '$' | '@' | '#' | '%' | '&' { return :mask }
  if follows_word and piece is "." | "," { :pause } else { :sign }
}

// Letters, which include digits, run together into words. An emoji is a word of its own, and so is
// a character of a script that's written without spaces.
type Class = letter | emoji | unspaced | other

// The class of the text's first character.
fn first_class(text: Str) -> Class {
  first = first_char(text)
  if is_invisible(first) { return :other }
  if is_keycap(text) or is_emoji(first) { return :emoji }
  if not unicode.is_word_char(first) { return :other }
  if is_unspaced(first) { :unspaced } else { :letter }
}

// Whether the text starts with an emoji such as 1️⃣, which is a plain digit or sign in a frame.
fn is_keycap(text: Str) -> Bool {
  first_char(text) is '0'..='9' | '#' | '*'
    and unicode.first_graphemes(text, 1).contains("\u{20e3}")
}

// Unicode files most emoji under other symbols, and so those count too. The rest are ‼️, ⁉️, ℹ️, a
// few arrows and squares, 〰️, 〽️, the skin tones and any that are newer than its tables.
fn is_emoji(char: Char) -> Bool {
  unicode.category(char) == :other_symbol
    or Int(char) is 0x203c | 0x2049 | 0x2139 | 0x2194 | 0x25fb..=0x25fe | 0x2934 | 0x2935 | 0x3030
      | 0x303d | 0x1f3fb..=0x1f3ff
    or (Int(char) is 0x1f000..=0x1fffd and unicode.category(char) == :unassigned)
}

// The codes are those that Unicode gives no script because several of these share them, such as ー.
fn is_unspaced(char: Char) -> Bool {
  unicode.script(char) is :han | :hiragana | :katakana | :bopomofo | :yi | :tangut | :nushu
      | :khitan_small_script | :thai | :lao | :khmer | :myanmar | :tibetan | :tai_le | :new_tai_lue
      | :tai_tham | :tai_viet | :ahom | :javanese | :balinese
    or Int(char) is 0x3006 | 0x302a..=0x302d | 0x3031..=0x3035 | 0x303c | 0x3099 | 0x309a | 0x30fc
      | 0xa9cf | 0xff70 | 0xff9e | 0xff9f
}

// This is nearly always the whole grapheme. But Unicode attaches a skin tone or a Thai vowel to
// whatever comes before it, and after a character of another class that's a word of its own.
fn first_piece(grapheme: Str) -> Str {
  from grapheme

  claim grapheme.starts_with(result) and result.is_empty() == grapheme.is_empty()

  if grapheme.size == 1 { return grapheme }
  base = first_class(grapheme)
  for (at, _) in unicode.char_indices(grapheme) {
    class = first_class(grapheme[at..])
    if at > 0 and class is :emoji | :unspaced and class != base { return grapheme[..at] }
  }

  grapheme
}

// How many bytes from `start` hold a word together, as the signs do in "can't" and "1.5", and as
// anything invisible does. Otherwise a deletion could turn those into "can" and "5".
fn joiner_size(text: Str, start: Size) -> Size {
  (between, rest) = unicode.split_prefix_where(
    text[start..],
    char => char is '\'' | '’' | '.' | ',' or is_invisible(char),
  )
  is_joined = first_class(rest) == :letter and match visible(between) {
    "" | "'" | "’" => true
    "." | "," =>
      text[unicode.grapheme_start(text, start - 1)].is_digit() and first_char(rest).is_digit()
    else => false
  }

  if is_joined { between.size } else { 0 }
}

// Some characters that count as invisible are drawn as a box or a dash by some browsers and fonts.
// This gives the text as it reads there, with a break in place of each.
pub fn broken_at_boxes(text: Str) -> Text {
  var broken = ""
  for char in text.chars {
    broken.push_char(if may_be_box(char) { '\u{2028}' } else { char })
  }

  broken
}

fn may_be_box(char: Char) -> Bool {
  (unicode.category(char) == :control and char is not '\t' | '\n' | '\u{c}' | '\r')
    or Int(char) is 0x115f | 0x1160 | 0x1680 | 0x180f | 0x3164 | 0xffa0 | 0x1bca0..=0x1bca3
}

// Whether the text has a direction override that could draw "loof" as "fool". The left-to-right one
// comes with many a pasted phone number, and only reverses a script such as Hebrew or Arabic.
pub fn may_be_drawn_backwards(text: Str) -> Bool {
  text.contains("\u{202e}") or (text.contains("\u{202d}") and has_right_to_left(text))
}

fn has_right_to_left(text: Str) -> Bool {
  for char in text.chars {
    if Int(char) is 0x590..=0x8ff | 0xfb1d..=0xfdff | 0xfe70..=0xfefc | 0x10800..=0x10fff
        | 0x1e800..=0x1efff {
      return true
    }
  }

  false
}

// An empty text counts as a space.
pub fn first_char(text: Str) -> Char {
  claim Int(result) == (utf8_chars(text).first() else ' ')

  for char in text.chars { return char }
  ' '
}
