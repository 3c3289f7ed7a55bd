fn texts(text: Str) -> List<Text> { split(text).map(token => token.text) }

test "words are split at spaces and punctuation" {
  expect texts("  Well,\r\nthat half-wit\u{a0}left! ")
    == ["Well", ",", "that", "half", "-", "wit", "left", "!"]
  expect texts(each("", " \n")).is_empty()
}

test "a contraction or a number is one word" {
  expect texts("can't won’t 1.5 1,000") == ["can't", "won’t", "1.5", "1,000"]
  expect texts("'dogs' end.Next 5.") == ["'", "dogs", "'", "end", ".", "Next", "5", "."]
}

test "an emoji or a Chinese character is a word, and an accent stays with its letter" {
  expect texts("ok👍🏽👍🏽笨蛋cafe\u{301}") == ["ok", "👍🏽", "👍🏽", "笨", "蛋", "cafe\u{301}"]
  expect split("👍🏽笨").all(token => token.kind == :word)
}

test "only the first period or comma after a word is a pause" {
  expect split("so.. , no!\u{200b}").map(token => token.kind)
    == [:word, :pause, :sign, :sign, :word, :sign, :sign]
}

test "a spelling ignores the case of the first letter, and a search key of them all" {
  expect split("Don’t DON'T").map(token => token.spelling()) == ["don't", "dON'T"]
  expect split("Don’t DON'T").map(token => token.search_key()) == ["don't", "don't"]
}

test "nothing but spaces is left out" (text: Text) {
  var done = 0
  for token in split(text) {
    expect unicode.trim(text[done..token.start]).is_empty()
    expect token.text == text[token.start..token.end]
    done = token.end
  }

  expect unicode.trim(text[done..]).is_empty()
}
