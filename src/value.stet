// An argument's value: how it's read from its bytes, and how it's shown.
import ./dictionary { Dictionary, Field, Name, NamedType, Scalar }
import ./printable

pub type Value =
  | integer(i128)
  | single(F32)
  | double(F64)
  | choice(number: i128, name: Name?)                  // An enumeration or a bool.
  | flags(bits: u64, names: List<Name>, unnamed: u64)  // `unnamed` is the bits with no name.
  | text(List<u8>)
  | array(List<Value>)

// ## Reading

// `own` is the dictionary that declares the field.
pub fn read(own: Dictionary, field: Field, bytes: [u8]) -> Value {
  claim if field.count is :one { reads_integer(field, bytes, result) }

  is_text = field.scalar is :char
  match field.count {
    :one => read_item(own, field, bytes)
    :fixed(_) if is_text => :text(without_padding(bytes))
    :counted if is_text => :text(bytes)
    :fixed(_) | :counted =>
      :array(bytes.chunks(field.scalar.width).map(item => read_item(own, field, item)))
  }
}

fn without_padding(bytes: [u8]) -> [u8] {
  last = bytes.find_last_where(byte => byte != 0) else return []
  bytes[..last + 1]
}

fn read_item(own: Dictionary, field: Field, bytes: [u8]) -> Value {
  claim reads_integer(field, bytes, result)

  bits = read_bits(bytes)
  if field.named is some(name) { return read_named(own.named_type(name), bits) }

  match field.scalar.kind {
    :unsigned | :signed => :integer(to_integer(field.scalar, bits))
    :single => :single(F32.from_bits(u32(bits)))
    :double => :double(F64.from_bits(bits))
    :truth => :choice(bits, truth_name(bits))
    :character => :text(bytes)
  }
}

// A plain integer is its bytes, lowest first, and in two's complement if it's signed.
spec fn reads_integer(field: Field, bytes: [u8], found: Value) -> Bool {
  if field.named is not none or bytes.size != field.scalar.width { return true }
  match field.scalar.kind {
    :unsigned => found is :integer(number) and number == little_endian(bytes)
    :signed => found is :integer(number) and number == signed(bytes)
    else => true
  }
}

spec fn signed(bytes: [u8]) -> Int {
  is_negative = bytes.last() is some(top) and top >= 0x80
  little_endian(bytes) - if is_negative { 1 << (8 * bytes.size) } else { 0 }
}

fn read_bits(bytes: [u8]) -> u64 {
  require bytes.size <= 8
  claim result == little_endian(bytes)

  var bits = u64(0)
  for index, byte in bytes { bits |= u64(byte) << (8 * index) }
  bits
}

fn to_integer(scalar: Scalar, bits: u64) -> i128 {
  if bits > scalar.highest() { i128(bits) - scalar.value_count() } else { bits }
}

table truth_name(bits: u64) -> Name? {
  0    => "false"
  1    => "true"
  else => none
}

fn read_named(named: NamedType, bits: u64) -> Value {
  match named.kind {
    :enumeration => {
      number = to_integer(named.scalar, bits)
      :choice(number, named.names.get(dictionary.name_key(number)))
    }
    :flags => {
      var names = List<Name>(), unnamed = bits
      for bit in 0..8 * named.scalar.width {
        mask = u64(1) << bit
        if (bits & mask) != 0 and named.names.get(bit) is some(name) {
          names.push(name)
          unnamed &= ~mask
        }
      }

      :flags(bits, names, unnamed)
    }
  }
}

// ## Showing

// A proof doesn't know which characters std writes a float with, so this tests them.
fn checked_float(take text: Text) -> Text {
  require text.bytes.all(byte => ' ' <= byte <= '~')

  text
}

// Std writes both zeros as 0.
fn is_negative_zero(number: F64) -> Bool { number.bits() == 1 << 63 }

pub fn Value.show(self) -> Text {
  claim printable.is_printable(result)

  match self {
    :integer(number) => "{number}"
    :single(number) if is_negative_zero(number) => "-0"
    :double(number) if is_negative_zero(number) => "-0"
    :single(number) => checked_float("{number}")
    :double(number) => checked_float("{number}")
    :choice(_, some(name)) => name
    :choice(number, none) => "unknown({number})"
    :flags(0, _, _) => "0"
    :flags(_, names, unnamed) => {
      var parts: List<Text> = names.map(name => "{name}")
      if unnamed != 0 { parts.push("0x{unnamed.hex(1)}") }
      proof printable.all_joined(parts, "|")
      parts.join("|")
    }
    :text(bytes) => printable.escape(bytes)
    :array(items) => {
      parts = items.map(item => item.show())
      proof printable.all_joined(parts, ", ")
      "[{parts.join(", ")}]"
    }
  }
}
