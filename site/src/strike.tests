import ../../share/marks { marks_of }
import ../../share/verdict { judge }

fn struck(text: Str) -> Text { without_phrases(text, marks_of(["you fool", "get lost"])) }

test "the sentences around a deleted phrase are mended" {
  expect struck("You fool, the bus is late. Get lost!") == "The bus is late."
  expect struck("It's late, you fool. Get lost. Really.") == "It's late. Really."
  expect struck("Nice try, you fool, but no") == "Nice try, but no"
  expect struck("Look you fool at this, you fool") == "Look at this"
  expect struck("First.\n\nYou fool, second.") == "First.\n\nSecond."
}

test "a phrase that a deletion brings together goes too" {
  expect struck("So get you fool lost today") == "So today"
}

test "the words on each side of an emoji stay apart" {
  expect without_phrases("nice💩💩idea", marks_of(["💩"])) == "nice idea"
}

test "a masked word goes with its signs, and its letters stay elsewhere" {
  expect without_phrases("Only an a$$ would call this a success.", marks_of(["a$$"]))
    == "Only an would call this a success."
}

table Part | text: Str {
  ant      | "ant "
  bee      | "Bee, "
  cat      | "cat. "
  dog      | "(dog)!\n"
}

test "the suggestion is always a clean repair" (
  said: [Part; 12],
  first: [Part; 2],
  second: [Part; 2],
) {
  (text, one, other) = (spell(said), spell(first), spell(second))
  marks = marks_of([one, other])
  expect judge(text, marks, without_phrases(text, marks)) == :clean
}

fn spell(parts: [Part]) -> Text { parts.map(part => part.text).join("") }
