// A build's dictionary gives each message number its wording and the types of its arguments.
import ./build_id { BuildId }
import ./printable

pub data Dictionary { build: BuildId, types: Map<Name, NamedType>, messages: Map<u16, Message> }

// The arguments are packed in the order of `fields`. `ending` is the wording after the last one.
pub data Message { fields: List<Field>, ending: Text }

// One declared argument. `lead` is the wording that comes before it. If its type is an enumeration
// or a set of flags, `named` is that type's name, and `scalar` is what it's packed as.
pub data Field { lead: Text, name: Name, scalar: Scalar, named: Name? = none, count: Count = :one }

pub spec fn Dictionary.is_printable(self) -> Bool {
  every _, message in @messages { message.is_printable() }
}

pub spec fn Message.is_printable(self) -> Bool {
  printable.is_printable(@ending) and every field in @fields { printable.is_printable(field.lead) }
}

// How many items a field has. A `counted` array begins with a byte that says.
pub type Count = one | fixed(ArraySize) | counted
pub type ArraySize = Int where 1 <= it <= 255

// `names` has a name for each value of an enumeration, or for each bit's position in flags, under
// its `name_key`.
pub data NamedType { kind: NamedKind, scalar: Scalar, names: Map<Int, Name> }
pub type NamedKind = enumeration | flags

pub fn Dictionary.named_type(self, name: Name) -> read NamedType {
  @types.get(name) else panic("an upload has every type that it uses")
}

// The upper half of a u64 doesn't fit in an Int, and takes the negative keys that it has no use
// for.
pub fn name_key(number: i128) -> Int { Int.wrap(number) }

// A width is in bytes.
pub table Scalar | width: Size | kind: ScalarKind {
  u8             | 1           | :unsigned
  u16            | 2           | :unsigned
  u32            | 4           | :unsigned
  u64            | 8           | :unsigned
  i8             | 1           | :signed
  i16            | 2           | :signed
  i32            | 4           | :signed
  i64            | 8           | :signed
  f32            | 4           | :single
  f64            | 8           | :double
  bool           | 1           | :truth
  char           | 1           | :character
}

pub type ScalarKind = unsigned | signed | single | double | truth | character

pub fn Scalar.value_count(self) -> i128 { i128(1) << (8 * @width) }

pub fn Scalar.lowest(self) -> i128 {
  if @kind is :signed { -@value_count() / 2 } else { 0 }
}

pub fn Scalar.highest(self) -> i128 { @lowest() + @value_count() - 1 }

// A name can't begin with a digit, so a filter never takes one for a number.
pub type Name = Text where is_name(it), "must be a C identifier of at most 128 characters"

fn is_name(text: Str) -> Bool {
  1 <= text.size <= 128
    and not text[0].is_digit()
    and text.bytes.all(c => c is 'a'..='z' | 'A'..='Z' | '0'..='9' | '_')
}
