// An argument's value: how it's read from its bytes, and how it's shown.
import ./dictionary { Field, Scalar }

pub type Value = integer(i128)

pub fn read(field: Field, bytes: [u8]) -> Value { :integer(read_integer(field.scalar, bytes)) }

// The lowest byte comes first.
fn read_bits(bytes: [u8]) -> u64 {
  require bytes.size <= 8

  var bits = u64(0)
  for index, byte in bytes { bits |= u64(byte) << (8 * index) }
  bits
}

fn read_integer(scalar: Scalar, bytes: [u8]) -> i128 {
  number = i128(read_bits(bytes))
  if number > scalar.highest() { number - scalar.value_count() } else { number }
}

pub fn Value.show(self) -> Text {
  match self {
    :integer(number) => "{number}"
  }
}
