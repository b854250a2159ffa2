// Boots and builds that scenes of several subjects begin with.
import server/scenarios
import ../unit { packet, record }
import ./steps { send, time_of, transmit, upload, upload_request }

// ## The demo's unit

pub fn transmit_demo(nonce: u64 = 1) {
  records = [
    record(1, "WVWZZZ1KZ6W000001"),
    record(2, [4, 0, 0xff, 3]),
    record(2, [112, 0, 1, 4]),
    record(3, [3, 0x7e, 0x0e, 0x72, 0x0e, 0x6d, 0x10, 0, 0, 0xac, 0x41]),
    record(2, [88, 0]),
  ]
  transmit(packet(7, nonce, 0, [0xa1, 0xb2, 0xc3, 0xd4], records.join([])))
}

const demo_dictionary: [u8] = embed "../../demo/dictionary.json"

pub fn upload_demo() {
  expect send("builder", upload_request(demo_dictionary.utf8_lossy())) == "OK stored a1b2c3d4"
}

// ## Three units

pub fn velocity(number: u32, sequence: u32, value: u16) -> List<u8> {
  packet(number, 1, sequence, [0xb2], record(1, concat([value.le_bytes(), List.filled(8, u8(0))])))
}

pub fn velocity_line(number: Int, sequence: Int, value: Int) -> Text {
  "unit={number} boot={number - 6} seq={sequence} message=1 ok: {value} km/h, trim [0, 0]"
}

// Units 7, 8 and 9 are boots 1, 2 and 3. Returns the listed time of unit 8's second record.
pub fn run_three_units() -> Text {
  transmit_demo()
  upload_demo()
  transmit(velocity(8, 0, 130))
  expect upload("b2", [`{velocity:u16} km/h, trim {trim:f32[2]}`]) == "OK stored b2"
  for bytes in [velocity(9, 1, 60), velocity(8, 1, 140), velocity(9, 0, 150), velocity(9, 1, 60)] {
    transmit(bytes)
  }

  time_of("READ unit=8 from=1")
}

// ## Seven builds

// Unit K runs build 0K, and logs K and later 10 + K. Build 07 has no dictionary.
pub fn run_seven_builds() {
  for k in 1..=6 { expect upload("0{k}", ["b{k} \{v:u8}"]) == "OK stored 0{k}" }
  for k in 1..=7 { transmit(packet(u32(k), 1, 0, [u8(k)], record(1, [u8(k)]))) }
  for k in 1..=7 { transmit(packet(u32(k), 1, 1, [], record(1, [u8(10 + k)]))) }
}
