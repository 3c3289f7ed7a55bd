// Which words count as the same. A repair is compared with its original by `spelling`, and a marked
// phrase is looked for by `search_key`, which ignores more.
part of words

// A word is still the original's if only its first letter has changed case, since a deletion can
// move it to the start of a sentence.
pub fn Token.spelling(self) -> Text {
  spec written = unicode.nfc(@text).replace("’", "'")
  claim if not written.is_empty() {
    utf8_chars(result) == [Int(unicode.lower_char(first_char(written)))] + utf8_chars(written)[1..]
  }

  text = unicode.nfc(@text).replace("’", "'")
  var spelling = ""
  for char in text.chars {
    invariant if spelling.is_empty() {
      _rest == text
    } else {
      utf8_chars(text).size > 0
        and utf8_chars(spelling) + utf8_chars(_rest)
          == [Int(unicode.lower_char(first_char(text)))] + utf8_chars(text)[1..]
    }

    spelling.push_char(if spelling.is_empty() { unicode.lower_char(char) } else { char })
  }

  spelling
}

// A marked word is found in any case, whatever invisible characters it has, and with or without a
// final 's.
pub fn Token.search_key(self) -> Text {
  var key = unicode.name_key(with_plain_i(visible(@text))).replace("’", "'")
  while key.ends_with("'s") { key.truncate(key.size - 2) }
  key
}

// The capital of i is İ in Turkish, where I belongs to ı. A post doesn't say what language it's in,
// so all four are one letter. In NFD, İ is an I with a dot among its accents.
fn with_plain_i(text: Str) -> Text {
  if not (text.contains("ı") or text.contains("İ") or text.contains("\u{307}")) { return text }
  var plain = "", is_on_i = false
  for char in unicode.nfd(text).chars {
    if unicode.mark_category(char) is none { is_on_i = char is 'i' | 'ı' | 'I' }
    if is_on_i and char == '\u{307}' { continue }
    plain.push_char(if char == 'ı' { 'i' } else { char })
  }

  plain
}

// Where the word or mask at this position ends, with any final 's. That's in the same token in
// "Smith's", but is split off in "a$$'s", "李明's", "Jr.'s", "Yahoo!'s" and "C++'s".
pub fn end_with_ending(tokens: [Token], at: Int) -> Size {
  var between = ""
  for next in at + 1..tokens.size {
    token = tokens[next]
    if tokens[next - 1].end < token.start { break }
    if token.kind is :word | :mask {
      is_attached = between.strip_suffix("'")?.bytes.all(byte => byte is '.' | '!' | '+') == true
      if is_attached and token.search_key() == "s" { return token.end }
      break
    }

    between.add(token.search_key())
  }

  tokens[at].end
}

// Something invisible has none. Nor has a pasted line break, though it shows, so any phrase is
// found across either.
pub fn Token.has_search_key(self) -> Bool { not @search_key().is_empty() }
