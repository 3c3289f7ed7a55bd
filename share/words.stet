// Splits a text into the words and signs that marks and repairs are compared by.
part comparing

import unicode
import ./characters { first_char, is_invisible, is_keycap, spaces, visible }

pub type TokenKind =
  | word   // An emoji counts as one too.
  | pause  // A period or a comma that directly follows a word.
  | mask   // One of the signs that people mask a word with, as in "a$$" and "f***".
  | sign   // Any other punctuation, a pasted line break, or something invisible between words.

// `start` and `end` are byte offsets into the text.
pub data Token { kind: TokenKind, text: Text, start: Size, end: Size }

// Returns everything in the text but its spaces, in order.
pub fn split(text: Str) -> List<Token> {
  // A repair could add whatever was left out, or was called a pause, with no review.
  claim every token in result { token.is_cut_from(text) }
  claim skips_only_spaces(result, text)
    and is_spacing(text, end_before(result, result.size), text.size)
  claim pauses_follow_words(result)

  // If a word were cut in two, a repair could make new words of its pieces.
  claim keeps_words_whole(result)
  claim every token in result { token.has_right_kind() }

  var tokens = List<Token>(), end = 0, grapheme_end = 0, is_in_word = false
  while end < text.size {
    invariant is_spacing(text, end_before(tokens, tokens.size), end)
    invariant if is_in_word {
      tokens.last() is some(last)
        and last.end == end
        and last.kind == :word
        and unicode.is_word_char(first_char(last.text))
        and not ends_in_word(tokens[..tokens.size - 1], last.start)
    } else {
      not ends_in_word(tokens, end)
    }

    invariant grapheme_end <= text.size
    invariant pauses_follow_words(tokens)
    invariant keeps_words_whole(tokens)

    start = end
    joiner = if is_in_word { joiner_size(text, start) } else { 0 }

    // One grapheme can be cut into thousands of pieces, so its end is kept from one to the next.
    // Looking again from each would be slow, and could find another end than from its start.
    if grapheme_end <= start {
      grapheme_end = start + unicode.first_graphemes(text[start..], 1).size
    }

    piece = if joiner > 0 {
      text[start..start + joiner]
    } else {
      characters.cut_before_lone_word(text[start..grapheme_end])
    }

    end += piece.size
    prove start < end <= text.size and piece.bytes == text.bytes[start..end]
    is_letter = characters.starts_with_letter(piece)
    if is_in_word and (is_letter or joiner > 0) {
      edit word = tokens[tokens.size - 1]
      proof utf8_chars_join(word.text, piece)
      spec begun = word.text
      word.text.add(piece)
      prove first_char(word.text) == first_char(begun)
      word.end = end
      continue
    }

    is_in_word = is_letter
    if not is_letter and spaces.has(piece) { continue }
    follows_word = tokens.last() is some(last) and last.kind == :word and last.end == start
    tokens.push(Token { kind: kind_of(piece, follows_word), text: piece, start, end })
  }

  tokens
}

spec fn Token.is_cut_from(self, text: [u8]) -> Bool {
  @start < @end <= text.size and @text.bytes == text[@start..@end]
}

spec fn skips_only_spaces(tokens: [Token], text: [u8]) -> Bool {
  every at, token in tokens { is_spacing(text, end_before(tokens, at), token.start) }
}

spec fn end_before(tokens: [Token], at: Int) -> Int { tokens.get(at - 1)?.end else 0 }

// Whether the text has nothing but spaces in `start..end`.
spec fn is_spacing(text: [u8], start: Int, end: Int) -> Bool {
  decreases end

  0 <= start <= end <= text.size
    and (start == end or any cut in start..end {
      spaces.any(space => space.bytes == text[cut..end]) and is_spacing(text, start, cut)
    })
}

spec fn pauses_follow_words(tokens: [Token]) -> Bool {
  every at, token in tokens {
    (token.kind == :pause)
      == (token.text is "." | ","
        and at > 0
        and tokens[at - 1].kind == :word
        and tokens[at - 1].end == token.start)
  }
}

spec fn keeps_words_whole(tokens: [Token]) -> Bool {
  every at in 1..tokens.size {
    if tokens[at - 1].starts_with_letter() and tokens[at].starts_with_letter() {
      tokens[at - 1].end < tokens[at].start
    }
  }
}

spec fn ends_in_word(tokens: [Token], at: Int) -> Bool {
  tokens.last() is some(last) and last.end >= at and last.starts_with_letter()
}

// A search for a phrase passes over punctuation, so neither of these may be taken for that.
spec fn Token.has_right_kind(self) -> Bool {
  first = first_char(@text)
  (if unicode.is_word_char(first) and not is_invisible(first) { @kind == :word })
    and (@kind == :mask) == (first is '*' | '$' | '@' | '#' | '%' | '&' and not is_keycap(@text))
}

spec fn Token.starts_with_letter(self) -> Bool { characters.starts_with_letter(@text) }

fn kind_of(piece: Str, follows_word: Bool) -> TokenKind {
  if characters.starts_with_word(piece) { return :word }
  if first_char(piece) is '*' | '$' | '@' | '#' | '%' | '&' { return :mask }
  if follows_word and piece is "." | "," { :pause } else { :sign }
}

// How many bytes from `start` hold a word together, as the signs do in "can't" and "1.5", and as
// anything invisible does. Otherwise a deletion could turn those into "can" and "5".
fn joiner_size(text: Str, start: Size) -> Size {
  (between, rest) = unicode.split_prefix_where(
    text[start..],
    char => char is '\'' | '’' | '.' | ',' or is_invisible(char),
  )
  is_joined = characters.starts_with_letter(rest) and match visible(between) {
    "" | "'" | "’" => true
    "." | "," =>
      text[unicode.grapheme_start(text, start - 1)].is_digit() and first_char(rest).is_digit()
    else => false
  }

  if is_joined { between.size } else { 0 }
}
