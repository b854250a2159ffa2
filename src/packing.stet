// Divides a record's bytes among its message's arguments.
import ./dictionary { Field }

// Says whether these are exactly the bytes that the fields call for, with none missing or left
// over.
pub spec fn fits(fields: [Field], bytes: [u8]) -> Bool {
  first = fields.first() else return bytes.size == 0
  first.scalar.width <= bytes.size and fits(fields[1..], bytes[first.scalar.width..])
}

// Returns each field's bytes.
pub fn split(fields: [Field], bytes: [u8]) -> List<[u8]>? {
  from bytes
  claim (result is not none) == fits(fields, bytes)

  var pieces = List<[u8]>(), rest = bytes
  for field in fields {
    size = field.scalar.width
    if size > rest.size { return none }
    pieces.push(rest[..size])
    rest = rest[size..]
  }

  if rest.is_empty() { pieces } else { none }
}
