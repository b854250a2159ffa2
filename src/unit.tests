// Plays a dashboard unit and its build machine, for the other tests. It follows README.md, and
// shares no code with the server.
import json

pub fn record(message: u16, arguments: [u8] = []) -> List<u8> {
  concat([message.le_bytes(), [u8(arguments.size)], arguments])
}

pub fn repeated(count: Int, bytes: [u8]) -> List<u8> { List.filled(count, copy bytes).join([]) }

// An empty `build` announces nothing.
pub fn packet(unit: u32, nonce: u64, sequence: u32, build: [u8], records: [u8]) -> List<u8> {
  concat([
    "L1",
    unit.le_bytes(),
    nonce.le_bytes(),
    sequence.le_bytes(),
    [u8(build.size)],
    build,
    records,
  ])
}

const types = `"enums":{"gear":{"base":"i8","names":{"reverse":-1,"park":0,"drive":1}}},`
  + `"flags":{"lamps":{"base":"u16","names":{"fog":15,"left":0,"right":1}}}`

// The messages are numbered from 1, and may use the types above.
pub fn dictionary(build: Str, texts: [Str]) -> Text {
  messages = List.filled_by(
    texts.size,
    i => json.object().put("number", i + 1).put("text", texts[i]).finish(),
  )
  `{"build":` + json.quote(build) + ",{types}," + `"messages":[` + messages.join(",") + "]}"
}
