// Names a firmware build, as the linker's build id or a commit's hash does.
import codec

const max_bytes = 32

// It's always lower-case hex, so that one build has one spelling.
pub type BuildId = Text where is_build_id(it), "must be 1 to 32 bytes in hex"

fn is_build_id(text: Str) -> Bool {
  2 <= text.size <= 2 * max_bytes
    and text.size % 2 == 0
    and text.bytes.all(c => c is '0'..='9' | 'a'..='f')
}

pub fn from_text(hex: Str) -> BuildId? { BuildId.of(hex.lower_ascii()) }

pub fn from_bytes(bytes: [u8]) -> BuildId? {
  claim (result is not none) == (1 <= bytes.size <= 32)
  claim if result is some(id) { codec.from_hex(id) == bytes }

  proof codec.hex_digits_match_bytes(bytes)
  BuildId.of(codec.hex(bytes))
}

expect from_text("A1b2") == from_bytes([0xa1, 0xb2]) and from_text("A1b2") == "a1b2"
expect from_text(each("", "abc", "xy", "ab".repeat(33))) is none
