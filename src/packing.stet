// Divides a record's bytes among its message's arguments.
import ./dictionary { Field }

// How many of these bytes the field calls for, which may be more than there are.
spec fn size_called_for(field: Field, bytes: [u8]) -> Int {
  match field.count {
    :one => field.scalar.width
    :fixed(items) => items * field.scalar.width
    :counted => if bytes.size == 0 { 1 } else { 1 + bytes[0] * field.scalar.width }
  }
}

// Says whether these are exactly the bytes that the fields call for, with none missing or left
// over.
pub spec fn fits(fields: [Field], bytes: [u8]) -> Bool {
  first = fields.first() else return bytes.size == 0
  size = size_called_for(first, bytes)
  size <= bytes.size and fits(fields[1..], bytes[size..])
}

// What a unit sends for these fields, if each has the items in its piece.
pub spec fn packed(fields: [Field], pieces: [[u8]]) -> [u8] {
  (some(field), some(piece)) = (fields.last(), pieces.last()) else return []
  count: [u8] = if field.count is :counted {
    [u8.wrap(piece.size / field.scalar.width)]
  } else {
    []
  }

  packed(fields[..fields.size - 1], pieces[..pieces.size - 1]) + count + piece
}

spec fn has_its_items(field: Field, piece: [u8]) -> Bool {
  match field.count {
    :one => piece.size == field.scalar.width
    :fixed(items) => piece.size == items * field.scalar.width
    :counted => piece.size % field.scalar.width == 0 and piece.size <= 255 * field.scalar.width
  }
}

// Each field has a piece of the size that it declares, and packing those gives back these bytes.
// So no byte is skipped, shared or given to another field.
pub spec fn divides(fields: [Field], bytes: [u8], pieces: [[u8]]) -> Bool {
  pieces.size == fields.size
    and (every i in 0..fields.size { has_its_items(fields[i], pieces[i]) })
    and packed(fields, pieces) == bytes
}

// Returns the bytes of each field's items, without the count that some begin with.
pub fn split(fields: [Field], bytes: [u8]) -> List<[u8]>? {
  from bytes
  claim (result is not none) == fits(fields, bytes)
  claim if result is some(pieces) { divides(fields, bytes, pieces) }

  var pieces = List<[u8]>(), rest = bytes
  for at, field in fields {
    invariant pieces.size == at and packed(fields[..at], pieces) + rest == bytes

    (start, items): (Int, Int) = match field.count {
      :one => (0, 1)
      :fixed(items) => (0, items)
      :counted => (1, try rest.first())
    }

    end = start + items * field.scalar.width
    if end > rest.size { return none }
    pieces.push(rest[start..end])
    rest = rest[end..]
  }

  if rest.is_empty() { pieces } else { none }
}
