import ../../share/marks { marks_of }

fn drawn(pieces: [Piece]) -> Text {
  pieces.map(it => if it.is_marked { "[{it.text}]{it.label}" } else { it.text }).join("")
}

test "every occurrence is highlighted, with its mark's number" {
  shown = highlight(Content { body: "Fool! Café, go away, fool" }, marks_of(["go away", "fool"]))
  expect shown.title.is_empty() and drawn(shown.body) == "[Fool]2! Café, [go away]1, [fool]2"
}

test "marks may overlap, and may run from the title into the body" {
  shown =
    highlight(Content { title: "Hi you", body: "old fool." }, marks_of(["you old fool", "fool"]))
  expect drawn(shown.title) == "Hi [you]" and drawn(shown.body) == "[old ][fool]1,2."
}
