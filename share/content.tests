test "the limits count characters, and not bytes" {
  expect Title.of("é".repeat(120)) is not none and Title.of("é".repeat(121)) is none
  expect Body.of("é".repeat(5_000)) is not none and Body.of("é".repeat(5_001)) is none
}

test "a title is one line, and is kept apart from the body's first word" {
  expect Title.of("Bike\nlanes") is none
  expect Content { title: "Bike", body: "lanes" }.text() == "Bike\nlanes"
}
