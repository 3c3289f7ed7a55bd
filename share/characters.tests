// The claims on `split` use the same list as its code does.
test "only the characters that show as a gap are spaces" {
  for space in spaces {
    is_wide = unicode.category(first_char(space)) == :space_separator
      and space is not "\u{1680}" | "\u{200a}"
    expect space is "\t" | "\n" | "\r\n" or (is_wide and space.char_count() == 1)
  }
}
