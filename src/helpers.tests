// Helpers that several modules' tests share.
pub type ByteOrder = little | big

// Returns a file's contents: a byte order mark, and then the units.
pub fn utf16_file(units: [u16], order: ByteOrder) -> List<u8> {
  var contents = List<u8>()
  for unit in [u16(0xfeff)] + units {
    if order is :big { contents.put_be16(unit) } else { contents.put_le16(unit) }
  }

  contents
}

pub fn utf16(text: Str, order: ByteOrder = :little) -> List<u8> {
  var units = List<u16>()
  units.extend_utf16(text)
  utf16_file(units, order)
}
