pub fn marks_of(phrases: [Str]) -> List<Mark> {
  phrases.map(phrase => Mark { phrase, reason: "Personal attack" })
}

fn found(phrase: Str, text: Str) -> List<Text> {
  marks_of([phrase])[0].find(words.split(text)).map(span => Text(text[span.start..span.end]))
}

test "a phrase is found wherever it is, in any case and across punctuation" {
  expect found("you fool", "You fool! Yes, YOU,\n fool") == ["You fool", "YOU,\n fool"]
  expect found("half-wit!", "a half \u{200b} wit") == ["half \u{200b} wit"]
  expect found("no no", "no no no") == ["no no", "no no"]
  expect found("笨蛋", "你是笨蛋吗") == ["笨蛋"]
}

test "a phrase is only found as whole words that are next to each other" {
  expect found("ass", "a classic assumption").is_empty()
  expect found("you fool", each("you old fool", "fool you", "you", "")).is_empty()
}

test "a phrase that has no words is found sign by sign" {
  expect found("(((", "the (((bankers))) (and (their (friends") == ["((("]
}

test "any post can be marked" (text: Phrase) { expect found(text, text).size == 1 }
