import unicode

pub fn marks_of(phrases: [Str]) -> List<Mark> {
  phrases.map(phrase => Mark { phrase, reason: "Personal attack" })
}

fn found(phrase: Str, text: Str) -> List<Text> {
  marks_of([phrase])[0].find(words.split(text)).map(span => Text(text[span.start..span.end]))
}

test "a phrase is found wherever it is, in any case and across punctuation" {
  expect found("you fool", "You fool! Yes, YOU,\n fool") == ["You fool", "YOU,\n fool"]
  expect found("half-wit!", "a half \u{200b} wit") == ["half \u{200b} wit"]
  expect found("no no", "no no no") == ["no no", "no no"]
  expect found("笨蛋", "你是笨蛋吗") == ["笨蛋"]
}

test "a phrase is only found as whole words that are next to each other" {
  expect found("ass", "a classic assumption").is_empty()
  expect found("can", "Can it, I can't hear.") == ["Can"]
  expect found("you fool", each("you old fool", "fool you", "you", "")).is_empty()
}

test "a masked word is only found where the post has its signs in the same places" {
  expect found("a$$", "A$$! a a$ a** $$a a $$ menu") == ["A$$"]
  expect found("a$$", "an a\u{feff}$$") == ["a\u{feff}$$"]
  expect found("@will", "Will, meet @ Will or @Will") == ["@Will"]
  expect found("a**hole", "a **hole** a*hole a***hole a**-hole") == ["a**-hole"]
  expect found("you & yours", "you, yours, you&yours") == ["you&yours"]
}

test "more signs around a phrase's words don't hide it" {
  expect found("stupid a$$!", "*stupid*, **a$$**") == ["stupid*, **a$$"]
  expect found("f*** you", "f**** you") == ["f**** you"]
  expect found("f***", "f***ing") == ["f***"]
  expect found("you idiot", "you *idiot*") == ["you *idiot"]
}

test "a phrase that has no words is found sign by sign" {
  expect found("(((", "the (((bankers))) (and (their (friends") == ["((("]
  expect found("(((", "the (\u{feff}((bankers") == ["(\u{feff}(("]
  expect found("#$!%", "oh #$!% and #$% and #$*!%") == ["#$!%"]
}

test "any post can be marked" (text: Phrase) { expect found(text, text).size == 1 }

test "a post has up to 20 marks, whose phrases and reasons have up to 300 characters" {
  mark = Mark { phrase: "é".repeat(300), reason: "é".repeat(300) }
  expect Marks.of(List.filled(20, mark)) is not none and Marks.of(List.filled(21, mark)) is none
  expect Phrase.of("é".repeat(301)) is none and Reason.of("é".repeat(301)) is none
}

// ## Case

test "a word is found in its other case, whichever letter it has" {
  var missed = List<Char>()
  for code in 0..0x20000 {
    letter = Char.of(code) else continue
    if not unicode.is_letter(letter) { continue }
    word = "a{letter}a"
    for other in [unicode.upper(word), unicode.lower(word), "a{unicode.lower_char(letter)}a"] {
      if other != word and found(word, other) != [other] { missed.push(letter) }
    }
  }

  expect missed == []
}

// Letters are the same if they have the same `family`.
table Letter   | text: Str         | family: Str {
  small        | "i"               | "i"
  capital      | "I"               | "i"
  dotless      | "ı"               | "i"
  dotted       | "İ"               | "i"
  decomposed   | "I\u{307}"        | "i"
  lowered      | "i\u{307}"        | "i"
  acute        | "í"               | "í"
  acute_on_dot | "İ\u{301}"        | "í"
  underdot     | "ị"               | "ị"
  both_dots    | "I\u{323}\u{307}" | "ị"
  plain_z      | "Z"               | "z"
  dotted_z     | "ż"               | "ż"
}

test "i, ı, I and İ are one letter in a marked word, and other letters stay apart" {
  for marked in Letter.all {
    for written in Letter.all {
      is_found =
        not found("{marked.text}s{marked.text}", "{written.text}s{written.text}").is_empty()
      expect is_found == (marked.family == written.family)
    }
  }
}

// ## A final 's

test "an s that only comes after a quotation mark can still be marked" {
  expect found("S型", "他说'S型'") == ["S型"]
  expect found("s**t", "*'s**t'*") == ["s**t"]
  expect found("fool", "fool 's fool('s") == ["fool", "fool"]
}

// A stem's `tail` is punctuation that's written before any ending.
table Stem    | text: Str | tail: Str {
  plain       | "can"     | ""
  plural      | "cans"    | ""
  contraction | "can't"   | ""
  shortened   | "Jr"      | "."
  loud        | "Yahoo"   | "!"
  language    | "C"       | "++"
  masked      | "a$$"     | ""
  chinese     | "明"      | ""
  emoji       | "💩"      | ""
}

table Ending | text: Str {
  bare       | ""
  straight   | "'s"
  curly      | "’s"
  capital    | "'S"
  doubled    | "’S's"
  disguised  | "\u{200b}'\u{ad}s"
}

data Word { stem: Stem, ending: Ending }

fn spelled(said: [Word]) -> Text {
  said.map(word => "{word.stem.text}{word.stem.tail}{word.ending.text}").join(" ")
}

test "a phrase is found with its whole words, whichever of them or the post's have a final 's" (
  post: [Word; 6],
  endings: [Ending; 3],
) {
  for size in 1..=3 {
    phrase = List.filled_by(size, at => Word { stem: post[at + 1].stem, ending: endings[at] })
    places = List
      .filled_by(post.size - size + 1, at => post[at..at + size])
      .filter(place => place.map(word => word.stem) == phrase.map(word => word.stem))
    expect found(spelled(phrase), spelled(post)) == places.map(place => {
      (text, last) = (spelled(place), place[size - 1])
      Text(text[..text.size - if last.ending == :bare { last.stem.tail.size } else { 0 }])
    })
  }
}

// ## A slow model

table Glyph | text: Str | is_word: Bool | is_mask: Bool {
  ant       | "ant"     | true          | false
  bee       | "Bee"     | true          | false
  star      | "*"       | false         | true
  dollar    | "$"       | false         | true
  dash      | "-"       | false         | false
  space     | " "       | false         | false
}

fn Glyph.counts(self) -> Bool { @is_word or @is_mask }

fn written(glyphs: [Glyph]) -> Text {
  var text = ""
  for at, glyph in glyphs {
    if glyph.is_word and at > 0 and glyphs[at - 1].is_word { text.add(" ") }
    text.add(glyph.text)
  }

  text
}

fn positions(size: Int, is_chosen: fn(Int) -> Bool) -> List<Int> {
  List.filled_by(size, at => Int(at)).filter(at => is_chosen(at))
}

// Whether the glyphs that were picked from the post are the phrase's words and masks.
fn is_phrase(phrase: [Glyph], post: [Glyph], picked: [Int]) -> Bool {
  wanted = positions(phrase.size, at => phrase[at].counts())
  if picked.map(at => post[at]) != wanted.map(at => phrase[at]) { return false }
  for step in 1..picked.size {
    (left, right) = (wanted[step - 1], wanted[step])
    between = post[picked[step - 1] + 1..picked[step]]
    is_in_masked_word = right == left + 1 and (phrase[left].is_mask or phrase[right].is_mask)
    if between.any(it => it.is_word or (is_in_masked_word and it != :dash)) { return false }
  }

  true
}

// This tries every way of picking glyphs from the post, and keeps the shortest from each start.
fn slowly_found(phrase: [Glyph], post: [Glyph]) -> List<Text> {
  ways = List
    .filled_by(1 << post.size, bits => positions(post.size, at => (bits >> at) & 1 == 1))
    .filter(picked => is_phrase(phrase, post, picked))
  var places = List<Text>()
  for start in 0..post.size {
    ends = ways.filter(picked => picked[0] == start).map(picked => picked[picked.size - 1])
    if ends.min() is some(end) { places.push(written(post[start..end + 1])) }
  }

  places
}

test "a phrase is found just where the post has its words and its masks" (
  around: [Glyph; 4],
  post: [Glyph; 7],
) {
  for start in 0..=2 {
    for end in 2..=4 {
      phrase = around[start..2] + [Glyph.ant] + around[2..end]
      expect found(written(phrase), written(post)) == slowly_found(phrase, post)

      // A drawn post seldom has a long phrase, so these are the phrase with one more glyph.
      for at in 0..=phrase.size {
        near = phrase[..at] + post[at..at + 1] + phrase[at..]
        expect found(written(phrase), written(near)) == slowly_found(phrase, near)
      }
    }
  }
}
