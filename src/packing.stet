// Divides a record's bytes among its message's arguments.
import ./dictionary { Field }

// How many of these bytes the field calls for, which may be more than there are.
spec fn size_called_for(field: Field, bytes: [u8]) -> Int {
  match field.count {
    :one => field.scalar.width
    :fixed(items) => items * field.scalar.width
    :counted => if bytes.size == 0 { 1 } else { 1 + bytes[0] * field.scalar.width }
  }
}

// Says whether these are exactly the bytes that the fields call for, with none missing or left
// over.
pub spec fn fits(fields: [Field], bytes: [u8]) -> Bool {
  first = fields.first() else return bytes.size == 0
  size = size_called_for(first, bytes)
  size <= bytes.size and fits(fields[1..], bytes[size..])
}

// Returns the bytes of each field's items, without the count that some begin with.
pub fn split(fields: [Field], bytes: [u8]) -> List<[u8]>? {
  from bytes
  claim (result is not none) == fits(fields, bytes)

  var pieces = List<[u8]>(), rest = bytes
  for field in fields {
    (start, items): (Int, Int) = match field.count {
      :one => (0, 1)
      :fixed(items) => (0, items)
      :counted => (1, try rest.first())
    }

    end = start + items * field.scalar.width
    if end > rest.size { return none }
    pieces.push(rest[start..end])
    rest = rest[end..]
  }

  if rest.is_empty() { pieces } else { none }
}
