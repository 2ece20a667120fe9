// Turns a file's bytes into text. One that begins with a UTF-16 byte order mark is UTF-16, and any
// other is UTF-8.

// Returns the code units after the mark, or none if there's no mark.
fn utf16_units(contents: [u8]) -> List<u16>? {
  (high, low) = match contents {
    [0xfe, 0xff, ..] => (2, 3)
    [0xff, 0xfe, ..] => (3, 2)
    else => return none
  }

  List.filled_by(contents.size / 2 - 1, at => {
    (u16(contents[2 * at + high]) << 8) | contents[2 * at + low]
  })
}

pub fn has_zero_character(contents: [u8]) -> Bool {
  if utf16_units(contents) is some(units) { units.has(0) } else { contents.has(0) }
}

// Whatever isn't a character becomes U+FFFD.
fn characters_of(contents: [u8]) -> Text {
  units = utf16_units(contents) else return contents.utf8_lossy()
  var text = Text.from_utf16(units)
  if contents.size % 2 == 1 { text.push_char('\u{fffd}') }
  text
}

pub fn is_text_then_zeros(contents: [u8]) -> Bool {
  characters = characters_of(contents)
  written = characters.trim_end_chars("\u{0}")
  not written.has(0) and not written.contains("\u{fffd}")
}

// In a note with no LF at all, as on an old Mac, each CR ends a line.
pub fn decode(contents: [u8]) -> Text {
  text = characters_of(contents)
  if text.has('\n') { text } else { text.replace("\r", "\n") }
}
