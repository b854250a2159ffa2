// A build's dictionary gives each message number its wording and the types of its arguments.
import ./build_id { BuildId }

pub data Dictionary { build: BuildId, messages: Map<u16, Message> }

// The arguments are packed in the order of `fields`. `ending` is the wording after the last one.
pub data Message { fields: List<Field>, ending: Text }

// One declared argument. `lead` is the wording that comes before it.
pub data Field { lead: Text, name: Name, scalar: Scalar }

// A width is in bytes.
pub table Scalar | width: Size | is_signed: Bool {
  u8             | 1           | false
  u16            | 2           | false
  u32            | 4           | false
  u64            | 8           | false
  i8             | 1           | true
  i16            | 2           | true
  i32            | 4           | true
  i64            | 8           | true
}

pub fn Scalar.value_count(self) -> i128 { i128(1) << (8 * @width) }

pub fn Scalar.lowest(self) -> i128 {
  if @is_signed { -@value_count() / 2 } else { 0 }
}

pub fn Scalar.highest(self) -> i128 { @lowest() + @value_count() - 1 }

// A name can't begin with a digit, so a filter never takes one for a number.
pub type Name = Text where is_name(it), "must be a C identifier of at most 128 characters"

fn is_name(text: Str) -> Bool {
  1 <= text.size <= 128
    and not text[0].is_digit()
    and text.bytes.all(c => c is 'a'..='z' | 'A'..='Z' | '0'..='9' | '_')
}
