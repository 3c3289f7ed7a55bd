// Where a text may be drawn otherwise than it's split. A repair goes to review if that could show a
// marked phrase.
import unicode

// Some characters that count as invisible are drawn as a box or a dash by some browsers and fonts.
// This gives the text as it reads there, with a break in place of each.
pub fn broken_at_boxes(text: Str) -> Text {
  var broken = ""
  for char in text.chars {
    broken.push_char(if may_be_box(char) { '\u{2028}' } else { char })
  }

  broken
}

fn may_be_box(char: Char) -> Bool {
  match Int(char) {
    0x115f | 0x1160 | 0x3164 | 0xffa0 => true  // The Hangul fillers.
    0x1680 => true                             // The Ogham space, which is drawn as a dash.
    0x180f => true                             // The fourth Mongolian variation selector.
    0x1bca0..=0x1bca3 => true                  // The format controls for shorthand.
    else => unicode.category(char) == :control and char is not '\t' | '\n' | '\u{c}' | '\r'
  }
}

// Whether the text has a direction override that could draw "loof" as "fool". The left-to-right one
// comes with many a pasted phone number, and only reverses a script such as Hebrew or Arabic.
pub fn may_be_drawn_backwards(text: Str) -> Bool {
  text.contains("\u{202e}") or (text.contains("\u{202d}") and has_right_to_left(text))
}

fn has_right_to_left(text: Str) -> Bool {
  for char in text.chars {
    if is_right_to_left(Int(char)) { return true }
  }

  false
}

// The ranges that Unicode sets aside for scripts that are written from right to left.
table is_right_to_left(code: Int) -> Bool {
  0x590..=0x8ff     => true  // Hebrew, Arabic, Syriac, Thaana and their neighbors.
  0xfb1d..=0xfdff   => true  // Hebrew and Arabic presentation forms.
  0xfe70..=0xfefc   => true  // More Arabic presentation forms.
  0x10800..=0x10fff => true  // Mostly ancient scripts, such as Phoenician.
  0x1e800..=0x1efff => true  // Mende Kikakui, Adlam and Arabic mathematical symbols.
  else              => false
}
