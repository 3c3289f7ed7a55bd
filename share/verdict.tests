import ./marks { Phrase, marks_of }

const post = "You utter fool, the bus can't stop there. Get lost! It costs 1.5 million."

fn verdict_on(repair: Str) -> Verdict { judge(post, marks_of(["utter fool", "get lost"]), repair) }

test "a repair that only deletes, and takes out every phrase, is clean" {
  expect verdict_on(
    each(
      "You , the bus can't stop there. ! It costs 1.5 million.",
      "The bus can’t stop there!\n\nIt costs 1.5 million.",
      "The bus can't stop, it costs.",
    )
  ) == :clean
}

test "a repair that adds, changes, repeats or moves anything is rewritten" {
  expect verdict_on(
    each(
      "Sorry, the bus can't stop there.",
      "It costs 1.5 million. The bus can't stop there.",
      "The bus bus can't stop there.",
      "The bus can stop there.",
      "It costs 5 million.",
      "THE BUS CAN'T STOP THERE.",
      "The bus can't stop there 🖕",
      "The (((bus))) can't stop there.",
      "The bus can't stop there.....",
      "You utterfool.",
      "You utter f\u{200b}ool.",
      "You utter fool, I'm sorry.",
    )
  ) == :rewritten
}

test "a repair can't bring a marked word back by joining two others with a space that doesn't show" {
  (original, marks) = ("You asshole, my ass is in a hole.", marks_of(["asshole"]))
  for gap in [" ", "\n", "\r\n", "\t", "\u{a0}", "\u{202f}", "\u{3000}"] {
    expect judge(original, marks, "You ass{gap}hole") == :clean
  }

  for no_gap in ["\u{feff}", "\r", "\u{c}", "\u{200a}", "\u{200b}", "\u{2028}", "\u{2029}"] {
    expect judge(original, marks, "You ass{no_gap}hole") == :rewritten
  }
}

test "any phrase is found across a pasted line break, and only adding one needs a review" {
  cut = each("\u{2028}", "\u{2029}", "\u{b}", "\u{85}")
  (phrase, left, right) = each(("you fool", "you", "fool"), ("a$$", "a", "$$"), ("(((", "(", "(("))
  (marks, broken) = (marks_of([phrase]), "{left}{cut}{right}")
  expect judge("{phrase} and {broken}", marks, "And {broken}") == :unrepaired
  expect judge("{phrase} so{cut}late", marks, each("So{cut}late", "So late")) == :clean
  expect judge("{phrase} so{cut}late", marks, "Solate") == :rewritten
  expect judge("{phrase} so late", marks, "So{cut}late") == :rewritten
}

test "a character that may be drawn as a box needs a review only if it could show a phrase" {
  (box, marks) = (each("\u{0}", "\u{1f}", "\u{1680}", "\u{3164}"), marks_of(["fool"]))
  expect judge("Fool. You fool{box}it", marks, "You fool{box}it") == :doubtful
  expect judge("Fool. You fo{box}ol", marks, "You fo{box}ol") == :unrepaired
  expect judge("Fool. So{box}late", marks, "So{box}late") == :clean
}

test "a repair can't make a new word with an invisible character that the original had" {
  marks = marks_of(["asshole"])
  expect judge("You asshole, my ass\u{200b} is in a hole.", marks, "You ass\u{200b}hole")
    == :rewritten
  expect judge("That asshole is a the\u{ad}rapist.", marks, "That is a rapist.") == :rewritten
  expect judge("That asshole is a the\u{ad}rapist.", marks, "That is a the\u{ad}rapist.") == :clean
}

test "a phrase survives even if it has an invisible character in it" {
  (phrase, disguised) = each(
    ("fool", "fo\u{ad}ol"),
    ("fool", "fool\u{200c}"),
    ("you fool", "you \u{200b}\u{34f} fool"),
    ("☠", "☠\u{fe0f}"),
    ("(((", "(\u{200b}(("),
  )
  expect judge("{phrase} and {disguised}", marks_of([phrase]), "And {disguised}") == :unrepaired
}

// What follows U+202E is drawn from right to left, as far as a U+202C.
test "a repair can't bring a marked word back by having another drawn backwards" {
  expect judge("Fool. \u{202e}\u{202c}loof", marks_of(["fool"]), "\u{202e}loof") == :doubtful
}

test "a left-to-right override needs a review only if there's something for it to reverse" {
  (rest, verdict) =
    each(("\u{202d}555 0100\u{202c}", Verdict.clean), ("\u{202d}\u{5d0}\u{5d1}", Verdict.doubtful))
  expect judge("Fool. {rest}", marks_of(["fool"]), rest) == verdict
}

test "a repair that keeps a whole phrase is unrepaired, however it's punctuated" {
  expect verdict_on(each(post, "The bus can't stop. Get lost", "You utter. Fool.")) == :unrepaired
}

test "a repair that keeps part of a phrase is trimmed" {
  expect verdict_on("You fool, the bus can't stop there.") == :trimmed
}

test "a marked word may stay where it isn't part of the phrase" {
  expect judge("You fool, you can't fool me.", marks_of(["you fool"]), "You can't fool me.")
    == :clean
}

test "a phrase survives if it's there twice, or if a deletion brings it together" {
  marks = marks_of(["shut up"])
  expect judge("Shut up. I said shut up.", marks, "I said shut up.") == :unrepaired
  expect judge("Shut the gate up there, and shut up.", marks, "Shut up there.") == :unrepaired
}

// An earlier release could save such a mark, since it found phrases by other rules.
test "a mark that isn't found in the original doesn't let the post straight back" {
  expect judge("You are an a**.", marks_of(["a$$"]), "You are an a**.") == :doubtful
}

// An index into `masks`.
type Mask = Int where 0 <= it < 6

const masks = ["*", "$", "@", "#", "%", "&"]

test "a post returns once all of a masked word is deleted, and not while any of it is left" (
  drawn: [Mask; 3],
) {
  for letter_at in 0..=3 {
    var word = drawn.map(mask => Text(masks[mask]))
    word.insert(letter_at, "f")
    (original, marks) = ("What the {word.join("")} is an F?", marks_of([word.join("")]))
    for choice in 0..16 {
      var left = ""
      for at, char in word {
        if (choice >> at) & 1 == 1 { left.add(char) }
      }

      expect judge(original, marks, "What the {left} is an F?") == match choice {
        0 => Verdict.clean
        15 => Verdict.unrepaired
        else => Verdict.trimmed
      }
    }
  }
}

type Word = ant | bee | cat

fn sentence(said: [Word]) -> Text { said.map(word => word.name).join(" ") }

// This tries every way of deleting words.
fn slow_verdict(original: [Word], phrase: [Word], repair: [Word]) -> Verdict {
  var marked = 0
  for at in 0..=original.size - phrase.size {
    if original[at..at + phrase.size] == phrase { marked |= ((1 << phrase.size) - 1) << at }
  }

  var ways = List<Int>()
  for choice in 0..(1 << original.size) {
    var left = List<Word>()
    for at, word in original {
      if (choice >> at) & 1 == 1 { left.push(word) }
    }

    if left == repair { ways.push(choice) }
  }

  if ways.is_empty() { return :rewritten }
  if sentence(repair).contains(sentence(phrase)) { return :unrepaired }
  if ways.any(choice => choice & marked == 0) { :clean } else { :trimmed }
}

test "the verdict agrees with trying every deletion" (
  start: [Word; 3],
  phrase: [Word; 2],
  end: [Word; 3],
  typed: [Word; 5],
) {
  original = start[..] + phrase + end
  for size in 0..=5 {
    repair = typed[..size]
    expect judge(sentence(original), marks_of([sentence(phrase)]), sentence(repair))
      == slow_verdict(original, phrase, repair)
  }
}

// ## What a reader sees

table Seen   | text: Str {
  letter     | "a"
  accented   | "é"
  digit      | "7"
  chinese    | "笨"
  apostrophe | "'"
  period     | "."
  mask       | "$"
  bracket    | "("
  space      | " "
  line_break | "\u{2028}"
}

table Unseen       | text: Str {
  nothing          | ""
  soft_hyphen      | "\u{ad}"
  zero_width_space | "\u{200b}"
  joiner           | "\u{200d}"
  grapheme_joiner  | "\u{34f}"
  variation        | "\u{fe0f}"
  filler           | "\u{1160}"
  byte_order_mark  | "\u{feff}"
  hair_space       | "\u{200a}"
  carriage_return  | "\r"
  null             | "\u{0}"
}

data Glyph { seen: Seen, unseen: [Unseen; 2] }

fn as_typed(glyphs: [Glyph]) -> Text {
  glyphs.map(it => "{it.seen.text}{it.unseen[0].text}{it.unseen[1].text}").join("")
}

fn as_read(text: Str) -> Text {
  var left = Text(text)
  for unseen in Unseen.all[1..] { left = left.replace(unseen.text, "") }
  left
}

fn words_of(text: Str) -> List<Text> {
  words.split(text).filter(token => token.kind == :word).map(token => token.text)
}

test "a text has just the words that a reader sees" (glyphs: [Glyph; 12]) {
  text = as_typed(glyphs)
  expect words_of(text).map(word => as_read(word)) == words_of(as_read(text))
}

test "a phrase is found if a reader sees it" (glyphs: [Glyph; 6]) {
  text = as_typed(glyphs)
  for start in 0..glyphs.size {
    for end in start + 1..=glyphs.size {
      typed = as_typed(glyphs[start..end])
      if Phrase.of(as_read(typed)) is none { continue }
      mark = marks_of([as_read(typed)])[0]
      if mark.is_in(words.split(as_read(text))) { expect mark.is_in(words.split(text)) }
    }
  }
}

test "a repair is clean only if it's clean as a reader sees it" (glyphs: [Glyph; 6]) {
  (original, marks) = ("aé {as_typed(glyphs)}", marks_of(["aé"]))
  for start in 0..glyphs.size {
    for end in start..=glyphs.size {
      repair = as_typed(glyphs[..start] + glyphs[end..])
      if judge(original, marks, repair) == :clean {
        expect judge(as_read(original), marks, as_read(repair)) == :clean
      }
    }
  }
}

table Run        | text: Str {
  dog            | "dog"
  rats           | "rats"
  backwards      | "\u{202e}"
  forwards_again | "\u{202c}"
}

fn drawn_words(runs: [Run]) -> List<List<u8>> {
  var drawn = List<List<u8>>(), depth = 0
  for run in runs {
    match run {
      :backwards => depth += 1
      :forwards_again => depth = max(depth - 1, 0)
      else => drawn.push(if depth > 0 { run.text.bytes.reversed() } else { run.text.bytes })
    }
  }

  drawn
}

fn spaced(runs: [Run]) -> Text { runs.map(run => run.text).join(" ") }

test "each word that a clean repair draws was drawn in the original" (runs: [Run; 4]) {
  for at in 0..runs.size {
    kept = runs[..at] + runs[at + 1..]
    if judge("Fool {spaced(runs)}", marks_of(["fool"]), spaced(kept)) == :clean {
      expect drawn_words(kept).all(word => drawn_words(runs).has(word))
    }
  }
}

test "a word that's cut without being highlighted is noticed, but punctuation and case aren't" {
  (original, marks) = ("Fool's gold? You fool, Bob is (not) a thief 🙂.", marks_of(["fool"]))
  for (repair, is_cut) in [
    ("Gold? You, Bob is (not) a thief 🙂.", false),
    ("gold you. Bob is not a thief 🙂", false),
    ("Gold? You, Bob is a thief 🙂.", true),
    ("Gold? Bob is (not) a thief 🙂.", true),
    ("Gold? You, Bob is (not) a thief.", true),
  ] {
    expect judge(original, marks, repair) == :clean
    expect cuts_unmarked_word(original, marks, repair) == is_cut
  }
}

test "a cut is noticed even if the same word is left elsewhere" (is_kept: [Bool; 5]) {
  pieces: [Str] = ["not", "a", "?", "thief", "not", "a", "fool"]
  var repair = "", is_cut = false
  for at, piece in pieces[..5] {
    if is_kept[at] { repair.add("{piece} ") } else if piece != "?" { is_cut = true }
  }

  expect cuts_unmarked_word(pieces.join(" "), marks_of(["a fool"]), repair) == is_cut
}
