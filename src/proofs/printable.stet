// The ways to make printable text. The prover tries those that have an `about` by itself.
part of printable

pub proof fn ascii(text: [u8]) {
  about is_printable(text)
  claim if every byte in text { ' ' <= byte < 0x7f } { is_printable(text) }
}

pub proof fn joined(a: [u8], b: [u8]) {
  about is_printable(a + b)
  claim if is_printable(a) and is_printable(b) { is_printable(a + b) }

  // No character can form across the join, since `a` ends with a whole one.
  if is_printable(a) and is_printable(b) { utf8_chars_join(a, b) }
}

pub proof fn all_joined(parts: [[u8]], separator: [u8]) {
  require is_printable(separator), every part in parts { is_printable(part) }
  claim is_printable(parts.join(separator))

  if parts.size > 1 { all_joined(parts[..parts.size - 1], separator) }
}

pub proof fn cut_in_two(text: [u8], at: Int) {
  require is_printable(text), text.is_boundary(at)
  claim is_printable(text[..at]) and is_printable(text[at..])

  utf8_chars_cut(text, at)
}

pub proof fn safe_chars(text: Str) {
  require every c in text.chars { not c.is_unsafe_to_print() }
  claim is_printable(text)
}

pub proof fn line(text: [u8]) {
  require is_printable(text), text.size > 0, text[0] != 'O', text[0] != 'E'
  claim is_listed_line(text + "\n")
}

proof fn one_char(c: Char) {
  require not c.is_unsafe_to_print()
  claim is_printable("{c}")
}
