fn texts(text: Str) -> List<Text> { split(text).map(token => token.text) }

test "words are split at spaces and punctuation" {
  expect texts("  Well,\r\nthat half-wit\u{a0}left! ")
    == ["Well", ",", "that", "half", "-", "wit", "left", "!"]
  expect texts(each("", " \n")).is_empty()
}

test "a contraction or a number is one word" {
  expect texts("can't won’t 1.5 1,000") == ["can't", "won’t", "1.5", "1,000"]
  expect texts("'dogs' end.Next 5.") == ["'", "dogs", "'", "end", ".", "Next", "5", "."]
}

test "an emoji or a Chinese character is a word, and an accent stays with its letter" {
  expect texts("ok👍🏽👍🏽笨蛋cafe\u{301}") == ["ok", "👍🏽", "👍🏽", "笨", "蛋", "cafe\u{301}"]
  expect split("👍🏽笨").all(token => token.kind == :word)
}

test "only the first period or comma after a word is a pause" {
  expect split("so.. , no!\u{200b}").map(token => token.kind)
    == [:word, :pause, :sign, :sign, :word, :sign, :sign]
}

test "a spelling ignores the case of the first letter, and a search key of them all" {
  expect split("Don’t DON'T").map(token => token.spelling()) == ["don't", "dON'T"]
  expect split("Don’t DON'T").map(token => token.search_key()) == ["don't", "don't"]
}

test "nothing but spaces is left out" (text: Text) {
  var done = 0
  for token in split(text) {
    expect unicode.trim(text[done..token.start]).is_empty()
    expect token.text == text[token.start..token.end]
    done = token.end
  }

  expect unicode.trim(text[done..]).is_empty()
}

// ## Words of one character
// These come from Unicode's own lists, and not from the code's.

fn chars_with(property: Str) -> List<Char> {
  ranges = unicode.property_ranges(property) else panic("there's no such property")
  var chars = List<Char>()
  for at in 0..ranges.size by 2 {
    // The long runs are rows of ideographs, which are all alike.
    for code in ranges[at]..=ranges[at + 1] {
      if code - ranges[at] < 1_100 or code == ranges[at + 1] { chars.push(Char(code)) }
    }
  }

  chars
}

// Returns those that aren't a word of their own between some two neighbors.
fn not_alone(candidates: [Text], neighbors: [(Str, Str)]) -> List<Text> {
  candidates.filter(candidate => neighbors.any(((left, right)) => {
    tokens = split("{left}{candidate}{right}")
    tokens.map(token => token.text) != texts(left) + [Text(candidate)] + texts(right)
      or tokens[texts(left).size].kind != :word
  }))
}

const spaced_neighbors: [(Str, Str)] = [
  ("John", "Smith"), ("5", "5"), ("5.", ",5"), ("John'", "'s"), ("да\u{200b}", "\u{200b}нет"),
  (" ", " "), ("(", "*"),
]

test "every emoji is a word of its own, whatever touches it" {
  // That includes the codes that are set aside for emoji to come.
  emoji = (chars_with("Emoji") + chars_with("Extended_Pictographic")).flat_map(char => {
    keycap = if Int(char) < 128 { "\u{20e3}" } else { "" }
    [Text("{char}{keycap}"), Text("{char}\u{fe0f}{keycap}")]
  })

  expect not_alone(emoji, spaced_neighbors + [("笨", "ー"), ("ー", "ﾞ")]) == []
}

test "every character of a script without spaces is a word of its own, whatever touches it" {
  latin = Set.of(chars_with("scx=Latin"))
  for script in [
    "Han", "Hiragana", "Katakana", "Bopomofo", "Yi", "Tangut", "Nushu", "Khitan_Small_Script",
    "Thai", "Lao", "Khmer", "Myanmar", "Tibetan", "Tai_Le", "New_Tai_Lue", "Tai_Tham", "Tai_Viet",
    "Ahom", "Javanese", "Balinese",
  ] {
    // These scripts borrow some accents and digits, which belong with their lender's words.
    letters = chars_with("scx={script}").filter(char => {
      unicode.is_word_char(char)
        and not unicode.is_default_ignorable(char)
        and not latin.has(char)
        and (unicode.script(char) is :common | :inherited
          or unicode.script(char).name == unicode.lower(script))
    })

    expect not letters.is_empty()
    expect not_alone(letters.map(char => "{char}"), spaced_neighbors + [("1️⃣", "🏽")]) == []
  }
}

test "an emoji or a character that's written with several codes stays whole" {
  whole = each("👍🏽", "🙂‍↔️", "👩🏽‍🚒", "🇹🇷", "ｶﾞ", "か\u{3099}", "น้ำ", "Vie\u{323}\u{302}t", "пʼять")
  expect texts("({whole})") == ["(", whole, ")"]
}

// ## A slow model

type Sort = letter | digit | apostrophe | stop | lone_word | mask | other | invisible | space

table Glyph | text: Str  | sort: Sort {
  small     | "a"        | :letter
  accented  | "E\u{301}" | :letter
  seven     | "7"        | :digit
  straight  | "'"        | :apostrophe
  curly     | "’"        | :apostrophe
  period    | "."        | :stop
  comma     | ","        | :stop
  emoji     | "👍🏽"       | :lone_word
  keycap    | "7️⃣"       | :lone_word
  info      | "ℹ️"       | :lone_word
  chinese   | "笨"       | :lone_word
  long      | "ー"       | :lone_word
  star      | "*"        | :mask
  dash      | "-"        | :other
  separator | "\u{2028}" | :other
  next_line | "\u{85}"   | :other
  invisible | "\u{feff}" | :invisible
  blank     | " "        | :space
  new_line  | "\r\n"     | :space
}

fn is_in_word(glyphs: [Glyph], at: Int) -> Bool {
  glyph = glyphs.get(at) else return false
  if glyph.sort is :letter | :digit { return true }
  left = glyphs[..at].find_last_where(it => it.sort != :invisible) else return false
  right = at + 1 + (glyphs[at + 1..].find_where(it => it.sort != :invisible) else return false)
  match (glyphs[left].sort, glyph.sort, glyphs[right].sort) {
    (_, :invisible, _) => is_in_word(glyphs, left) and is_in_word(glyphs, right)
    (:letter | :digit, :apostrophe, :letter | :digit) => true
    (:digit, :stop, :digit) => true
    else => false
  }
}

fn slowly_split(glyphs: [Glyph]) -> List<(Text, TokenKind)> {
  var found = List<(Text, TokenKind)>()
  for at, glyph in glyphs {
    follows_word = is_in_word(glyphs, at - 1) or glyphs.get(at - 1)?.sort == Sort.lone_word
    if is_in_word(glyphs, at - 1) and is_in_word(glyphs, at) {
      found[found.size - 1].0.add(glyph.text)
    } else if is_in_word(glyphs, at) or glyph.sort == :lone_word {
      found.push((glyph.text, :word))
    } else if glyph.sort == :mask {
      found.push((glyph.text, :mask))
    } else if glyph.sort != :space {
      found.push((glyph.text, if glyph.sort == :stop and follows_word { :pause } else { :sign }))
    }
  }

  found
}

test "a text is split as the notes say, whatever is next to what" (glyphs: [Glyph; 12]) {
  text = glyphs.map(glyph => Text(glyph.text)).join("")
  expect split(text).map(token => (token.text, token.kind)) == slowly_split(glyphs)
}
