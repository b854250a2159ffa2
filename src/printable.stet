// Keeps what a unit sends from breaking a line, or acting on a terminal.

// Writes each byte that isn't part of a printable character as \xNN, and doubles each backslash.
pub fn escape(bytes: [u8]) -> Text {
  claim every byte in result.bytes { byte >= ' ' and byte != 0x7f }

  var text = "", at = 0
  while at < bytes.size {
    if bytes.decode_char(at) is some((c, size)) and not c.is_unsafe_to_print() {
      if c == '\\' { text.push('\\') }
      text.push_char(c)
      at += size
    } else {
      text.add("\\x{bytes[at].hex(2)}")
      at += 1
    }
  }

  text
}

expect escape("21°C \\ ok") == `21°C \\ ok`
expect escape("a\r\n\t\u{1b}\u{7f}") == `a\x0d\x0a\x09\x1b\x7f`
expect escape("\u{85}\u{202e}\u{2028}") == `\xc2\x85\xe2\x80\xae\xe2\x80\xa8`
expect escape([0xff, 'a', 0xc3]) == `\xffa\xc3`
