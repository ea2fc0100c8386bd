// Turns a file's bytes into text.

const byte_order_mark = "\u{feff}"

// Returns what follows the byte-order mark, if the bytes begin with one. A mark has to go before
// the bytes are decoded, since Windows-1252 would turn it into letters.
pub fn after_mark(bytes: [u8]) -> [u8]? { bytes.strip_prefix(byte_order_mark) }

// Windows-1252 is Latin-1, but with these in place of the control characters from 0x80 to 0x9f.
const windows_chars: List<Char> =
  "€\u{fffd}‚ƒ„…†‡ˆ‰Š‹Œ\u{fffd}Ž\u{fffd}\u{fffd}‘’“”•–—˜™š›œ\u{fffd}žŸ".char_list()

// Excel saves a Finnish CSV in Windows-1252.
pub fn decode(bytes: [u8]) -> Text {
  if bytes.utf8() is some(utf8) { return utf8 }
  var text = ""
  for byte in bytes {
    text.push_char(if 0x80 <= byte <= 0x9f { windows_chars[byte - 0x80] } else { Char(byte) })
  }

  text
}
