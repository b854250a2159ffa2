// Plays a dashboard unit, for the other tests. It follows README.md, and shares no code with the
// server.

pub fn record(message: u16, arguments: [u8] = []) -> List<u8> {
  concat([message.le_bytes(), [u8(arguments.size)], arguments])
}

// An empty `build` announces nothing.
pub fn packet(unit: u32, nonce: u64, sequence: u32, build: [u8], records: [u8]) -> List<u8> {
  concat([
    "L1",
    unit.le_bytes(),
    nonce.le_bytes(),
    sequence.le_bytes(),
    [u8(build.size)],
    build,
    records,
  ])
}
