// Reads what a unit sends over UDP. README.md has the layout.
import codec
import cursor
import ./build_id { BuildId }

const magic = "L1"
const record_head_size = 3

// A unit picks a new random `nonce` each time it boots.
pub data BootId { unit: u32, nonce: u64 }

// The records are numbered from `first_sequence`, and may go on past the highest u32.
pub data Datagram { boot: BootId, first_sequence: Size, announced: BuildId?, records: List<Record> }

// A record as it was sent: a message number, the size of the arguments, and the arguments. It's
// *torn* if the datagram ended partway through it.
pub data Record { bytes: List<u8> }

pub fn Record.message(self) -> u16? {
  claim match result {
    some(number) => @bytes.size >= 2 and number == @bytes[0] + 256 * @bytes[1]
    none => @bytes.size < 2
  }

  @bytes.le16(0)
}

// Returns none if the record is torn.
pub fn Record.arguments(self) -> [u8]? {
  claim (result is not none) == (@bytes.size >= 3 and @bytes.size == 3 + @bytes[2])
  claim if result is some(arguments) { arguments == @bytes[3..] }

  if declared_size(@bytes) == @bytes.size { @bytes[record_head_size..] } else { none }
}

pub fn Record.is_torn(self) -> Bool { @arguments() is none }

// Such a record would count as torn, and would have swallowed the ones after it.
spec fn Record.is_overlong(self) -> Bool { @bytes.size >= 3 and @bytes.size > 3 + @bytes[2] }

// The size of the record that these bytes begin with, according to its head.
fn declared_size(bytes: [u8]) -> Size? { record_head_size + Int(try bytes.get(2)) }

// Returns none if the header is broken, since the records then can't be tied to a boot.
pub fn parse(bytes: [u8]) -> Datagram? {
  claim never panics  // This runs outside any request, where a panic would end the server.

  // Just those with a good header are accepted. Its 19th byte is the size of the build's id.
  claim (result is not none)
    == (bytes.size >= 19
      and bytes[..2] == "L1"
      and bytes[18] <= 32
      and 19 + bytes[18] <= bytes.size)

  // The boot, the sequence number and the build are the ones that the unit wrote.
  claim if result is some(sent) {
    sent.boot.unit == little_endian(bytes[2..6])
      and sent.boot.nonce == little_endian(bytes[6..14])
      and sent.first_sequence == little_endian(bytes[14..18])
  }

  claim if result is some(sent) {
    match sent.announced {
      some(build) => bytes[18] > 0 and codec.from_hex(build) == bytes[19..19 + Int(bytes[18])]
      none => bytes[18] == 0
    }
  }

  // The records hold all that follows the header.
  claim if result is some(sent) {
    sent.records.flat_map(record => record.bytes) == bytes[19 + Int(bytes[18])..]
      and (every i in 0..sent.records.size - 1 { not sent.records[i].is_torn() })
      and every record in sent.records { record.bytes.size > 0 and not record.is_overlong() }
  }

  var input = cursor.new(try bytes.strip_prefix(magic))
  read_datagram(edit input) catch _ { none }
}

fn read_datagram(edit input: cursor.Cursor) -> Datagram? {
  boot = BootId { unit: input.le32(), nonce: input.le64() }
  first_sequence = input.le32()
  build_size = input.u8()
  announced: BuildId? = if build_size == 0 {
    none
  } else {
    try build_id.from_bytes(input.bytes(build_size))
  }

  Datagram { boot, first_sequence, announced, records: split_records(input.rest) }
}

fn split_records(payload: [u8]) -> List<Record> {
  // Every byte ends up in a record, in order, and only the last record can be torn.
  claim result.flat_map(record => record.bytes) == payload
  claim every i in 0..result.size - 1 { not result[i].is_torn() }
  claim every record in result { record.bytes.size > 0 and not record.is_overlong() }

  var records = List<Record>(), at = 0
  while declared_size(payload[at..]) is some(size) and size <= payload.size - at {
    records.push(Record { bytes: payload[at..at + size] })
    at += size
  }

  if at < payload.size { records.push(Record { bytes: payload[at..] }) }
  records
}
