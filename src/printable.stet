// Keeps what a unit sends from breaking a line, or acting on a terminal.
part proofs/printable

import codec

// These are the control characters of ASCII and Latin-1, the line and paragraph separators, and the
// marks that override or isolate the direction of text.
spec fn is_control(code: Int) -> Bool {
  code < 0x20 or 0x7f <= code <= 0x9f or 0x2028 <= code <= 0x202e or 0x2066 <= code <= 0x2069
}

pub spec fn is_printable(text: [u8]) -> Bool {
  opaque
  is_utf8(text) and every code in utf8_chars(text) { not is_control(code) }
}

// It has one line break, at its end, and can't be taken for a reply's last line.
pub spec fn is_listed_line(text: [u8]) -> Bool {
  text.ends_with("\n")
    and is_printable(text[..text.size - 1])
    and not text.starts_with("OK")
    and not text.starts_with("ERR")
}

// Writes each byte that isn't part of a printable character as \xNN, and doubles each backslash.
pub fn escape(bytes: [u8]) -> Text {
  claim is_printable(result)
  claim every byte in result.bytes { byte >= ' ' and byte != 0x7f }

  var text = "", at = 0
  while at < bytes.size {
    if bytes.decode_char(at) is some((c, size)) and not c.is_unsafe_to_print() {
      if c == '\\' { text.push('\\') }
      text.push_char(c)
      proof one_char(c)
      at += size
    } else {
      text.add("\\x{bytes[at].hex(2)}")
      at += 1
    }
  }

  text
}

// Undoes `escape`. A backslash that begins no escape stands for itself.
pub fn unescape(text: [u8]) -> List<u8> {
  var bytes = List<u8>(), rest = text
  while rest.first() is some(first) {
    if rest is ['\\', 'x', high, low, ..] and codec.from_hex([high, low]) is some(byte) {
      bytes.append(byte)
      rest = rest[4..]
    } else {
      bytes.push(first)
      rest = rest.strip_prefix(`\\`) else rest[1..]
    }
  }

  bytes
}

expect escape("21°C \\ ok") == `21°C \\ ok`
expect escape("a\r\n\t\u{1b}\u{7f}") == `a\x0d\x0a\x09\x1b\x7f`
expect escape("\u{85}\u{202e}\u{2028}") == `\xc2\x85\xe2\x80\xae\xe2\x80\xa8`
expect escape([0xff, 'a', 0xc3]) == `\xffa\xc3`
expect unescape(`\x0A\\x0a`) == "\n\\x0a" and unescape(`C:\log\xyz\x0`) == `C:\log\xyz\x0`

test "escaping loses nothing" (bytes: List<u8>) { expect unescape(escape(bytes)) == bytes }
