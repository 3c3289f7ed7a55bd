import ../../share/marks { first_missing, marks_of }
import ../../share/verdict { Verdict, judge }

fn without_phrases(reply: Str, marks: [Mark]) -> Text { suggest_repair("", reply, marks).1 }

fn struck(text: Str) -> Text { without_phrases(text, marks_of(["you fool", "get lost"])) }

test "the sentences around a deleted phrase are mended" {
  expect struck("You fool, the bus is late. Get lost!") == "The bus is late."
  expect struck("It's late, you fool. Get lost. Really.") == "It's late. Really."
  expect struck("Nice try, you fool, but no") == "Nice try, but no"
  expect struck("Look you fool at this, you fool") == "Look at this"
  expect struck("First.\n\nYou fool, second.") == "First.\n\nSecond."
}

test "punctuation that a deletion strands goes, with or without a space before it" {
  text = each(
    "You idiot, the bus is late.",
    "You idiot ! the bus is late.",
    "You idiot,the bus is late.",
  )
  expect without_phrases(text, marks_of(["You idiot"])) == "The bus is late."
}

test "a run of punctuation goes if it only touches a gap or another phrase" {
  expect struck("You fool !\nthe bus") == "the bus"
  expect struck("Hi. You fool ...get lost. the bus") == "Hi. The bus"
  expect struck("Hi. You fool :") == "Hi."
}

test "only the text up to the next space decides on a capital, even across another phrase" {
  expect struck("You fool, ask bob@example.com or Al") == "Ask bob@example.com or Al"
  expect struck("You fool, ask\nAl") == "Ask\nAl"
  expect struck("You fool, bob(get lost)@example.com") == "bob@example.com"
}

test "a phrase that a deletion brings together goes too" {
  expect struck("So get you fool lost today") == "So today"
}

test "the words on each side of an emoji stay apart" {
  expect without_phrases("nice💩💩idea", marks_of(["💩"])) == "nice idea"
}

test "a deletion doesn't make one word of two, whatever they're written with" {
  expect without_phrases("café$$olé", marks_of(["$$"])) == "café olé"
  expect struck("да(you fool)нет") == "да нет"
  expect struck("a\u{ad}\u{ad}(you fool)b") == "a\u{ad}\u{ad} b"
  expect struck("The dog(you fool)'s bone") == "The dog 's bone"
  expect struck("Take 1 (you fool),2 or 3") == "Take 1 ,2 or 3"
  expect without_phrases("你（笨蛋）好", marks_of(["笨蛋"])) == "你好"
}

test "a sentence isn't given a capital that would make a new word" {
  expect struck("You fool, ılık su") == "ılık su"
}

test "the suggestion is clean whichever letter it leaves at the start of a sentence" {
  marks = marks_of(["you fool"])
  for code in Set.of(unicode.case_pairs()) {
    for accent in ["", "\u{30c}"] {
      text = "You fool, {Char(code)}{accent}x"
      expect judge(text, marks, without_phrases(text, marks)) == :clean
    }
  }
}

test "a masked word goes with its signs, and its letters stay elsewhere" {
  expect without_phrases("Only an a$$ would call this a success.", marks_of(["a$$"]))
    == "Only an would call this a success."
}

test "brackets and quotation marks go if the deletion has emptied them" {
  expect struck("It's late (you fool), and dark.") == "It's late, and dark."
  expect struck(`It's late ( "you fool" ) and dark.`) == "It's late and dark."
  expect struck("“You fool” it's late [get lost]") == "It's late"
  expect struck("It's late (you fool, get lost!) and dark.") == "It's late and dark."
  expect struck("It's late (get you fool lost).") == "It's late."
  expect struck(`It's late, you "fool".`) == "It's late."
}

test "a sentence that ended inside emptied brackets still ends" {
  expect struck(`I said "get lost." He left.`) == "I said. He left."
  expect struck("I said (“get lost!”)") == "I said!"
  expect struck("It's late. (You fool.) Go home.") == "It's late. Go home."
  expect struck("It's late (you fool!).") == "It's late."
}

test "brackets stay if they hold something, were already empty or aren't a pair" {
  expect struck("It's late (and you fool dark).") == "It's late (and dark)."
  expect struck(`Call f() with "", you fool.`) == `Call f() with "".`
  expect struck(`Say "yes," you fool "(or no)"`) == `Say "yes," "(or no)"`
  expect struck("The dogs' you fool 'friend'") == "The dogs' 'friend'"
}

table Part | text: Str {
  ant      | "ant "
  bee      | "Bee, "
  cat      | "cat. "
  dog      | "(dog)!\n"
}

test "the suggestion is always a clean repair" (
  said: [Part; 12],
  first: [Part; 2],
  second: [Part; 2],
) {
  (text, one, other) = (spell(said), spell(first), spell(second))
  marks = marks_of([one, other])
  for title_size in 0..=4 {
    (title, body) = suggest_repair(spell(said[..title_size]), spell(said[title_size..]), marks)
    expect judge(text, marks, "{title}\n{body}") == best_verdict(text, marks)
  }
}

// A drawn post may not have every phrase.
fn best_verdict(original: Str, marks: [Mark]) -> Verdict {
  if first_missing(marks, original) is none { :clean } else { :doubtful }
}

fn spell(parts: [Part]) -> Text { parts.map(part => part.text).join("") }

table Wrapper  | open: Str | close: Str {
  round        | "("       | ")"
  square       | "["       | "]"
  curly        | "\{"      | "}"
  angle        | "<"       | ">"
  wide         | "（"      | "）"
  corner       | "「"      | "」"
  double       | "\""      | "\""
  single       | "'"       | "'"
  curly_double | "“"       | "”"
  curly_single | "‘"       | "’"
  german       | "„"       | "“"
  french       | "«"       | "»"
}

fn Wrapper.around(self, text: Str) -> Text { "{@open}{text}{@close}" }

test "just the pairs that the deletion empties are taken out" {
  marks = marks_of(["you fool", "f***"])
  for outer in Wrapper.all {
    (full, empty) = (outer.around("yes"), outer.around(""))
    expect without_phrases("So {full} f*** {full}", marks) == "So {full} {full}"
    expect without_phrases("So {full} f***, you fool {full}", marks) == "So {full}, {full}"
    for filling in ["you fool", " f*** ", "f***, you fool"] {
      for inner in Wrapper.all {
        // Two openers such as `""` would be an empty pair if a space came next.
        inside = if inner.open == outer.close { filling.trim() } else { filling }
        emptied = outer.around(inner.around(inside))
        expect without_phrases("So {full} {emptied} {empty} it is", marks)
          == "So {full} {empty} it is"
      }
    }
  }
}

// An index into `scraps`.
type Scrap = Int where 0 <= it < 20

const scraps = [
  "a", "é", "1", "笨", "$", "*", " ", ".", "!", "'", "\"", "(", ")", "(a$)", "a$", "*1",
  "\u{ad}", "\u{200b}\u{feff}", "'s", "\u{2028}",
]

test "the suggestion is clean however words, masks and brackets are jammed together" (
  drawn: [Scrap; 30],
) {
  text = drawn.map(scrap => scraps[scrap]).join("")
  for phrases in [["a$", "*1"], ["a$", "!!"], ["$", "é a"]] {
    marks = marks_of(phrases)
    expect judge(text, marks, without_phrases(text, marks)) == best_verdict(text, marks)
  }
}

// ## What wasn't marked

// README.md warns authors of these.
test "the two rules don't know what the text means" {
  (text, suggestion) = each(
    ("Idiot, mm is the unit.", "Mm is the unit."),
    ("Idiot. example.com has it.", "Example.com has it."),
    ("Idiot.5% ride.", "5% ride."),
    ("Idiot ,the bus is late.", ",the bus is late."),
  )
  expect without_phrases(text, marks_of(["idiot"])) == suggestion
}

table Scribble | text: Str | bars_capital: Bool {
  small        | "m"       | false
  accented     | "é"       | false
  capital      | "W"       | true
  greek        | "Ω"       | true
  digit        | "5"       | false
  slash        | "/"       | true
  at_sign      | "@"       | true
  smile        | ")"       | false
  period       | "."       | false
  comma        | ","       | false
  semicolon    | ";"       | false
  colon        | ":"       | false
  bang         | "!"       | false
  question     | "?"       | false
}

table Lead | text: Str {
  nothing  | ""
  sentence | "Hi. "
  jammed   | "Hi."
  line     | "Hi\n"
  clause   | "Hi, "
  phrase   | "Get lost! "
}

test "what stands between spaces after a phrase is kept, and at most gets a safe capital" (
  drawn: [Scribble; 4],
) {
  for size in 1..=drawn.size {
    written = drawn[..size].map(it => it.text).join("")
    if written.bytes.all(byte => byte is '.' | ',' | ';' | ':' | '!' | '?') { continue }
    first = unicode.first_graphemes(written, 1)
    opening = if drawn[..size].any(it => it.bars_capital) {
      copy written
    } else {
      "{unicode.upper(first)}{written[first.size..]}"
    }

    for lead in Lead.all {
      for stop in ["", ".", " !", "?! ,"] {
        left = struck("{lead.text}you fool{stop} {written} Z")
        expected = if lead == :clause { written } else { opening }

        // With no space on either side, the phrase leaves none before a word.
        is_jammed = lead == :jammed and not ".,;:!?".contains(first)
        expect if is_jammed {
          left == "Hi.{expected} Z"
        } else {
          unicode.words(left).reversed()[1] == expected
        }
      }
    }
  }
}
