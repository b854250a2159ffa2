// These tests run the real main on a simulated network, disk and clock.
import json
import server/scenarios { power_loss, set_disk_fault, start, write_bytes, write_bytes_until }

with scenarios

fn with_server(scenario: fn()) {
  scenarios.run(main, settings: ["--listen", "127.0.0.1:8090"], scenario)
}

// Sends bytes on the named connection, which stays open. Returns the reply, or as much as came.
fn send(connection: Str, bytes: Str) -> Text {
  reply = write_bytes_until(connection, bytes, 10s, so_far => is_whole_reply(so_far.bytes()))
  reply.bytes().utf8_lossy().trim_end()
}

fn is_whole_reply(bytes: [u8]) -> Bool {
  bytes.ends_with("\n")
    and bytes.split('\n').any(line => line.starts_with("OK") or line.starts_with("ERR"))
}

// Uploads a dictionary whose messages are numbered from 1.
fn upload(build: Str, texts: [Str], connection: Str = "builder") -> Text {
  messages =
    List.filled_by(texts.size, i => `{"number":` + "{i + 1},\"text\":{json.quote(texts[i])}}")
  source = `{"build":` + "\"{build}\",\"messages\":[{messages.join(",")}]}"
  send(connection, "UPLOAD {source.size}\n{source}")
}

// ## Uploads

test "a build keeps its first dictionary, even through a power failure" {
  with_server(() => {
    expect upload("AA", ["Door open"]) == "OK stored aa"
    power_loss()
    start([])
    expect upload("aa", ["Door shut"], "later")
      == "ERR conflict aa already has a different dictionary"
    expect upload("aa", ["Door open"], "later") == "OK unchanged aa"
  })
}

test "a dictionary with a mistake isn't stored" {
  with_server(() => {
    expect upload("aa", [`{a:u24}`]) == "ERR dictionary message 1: the type of a is unknown"
    expect upload("aa", [`{a:u32}`]) == "OK stored aa"
  })
}

test "of two different uploads for one build at once, just one is stored" {
  with_server(() => {
    replies = simulate(only: [], () => tasks.map_index(2, i => upload("aa", ["Text {i}"], "b{i}")))
    expect replies.sorted()
      == ["ERR conflict aa already has a different dictionary", "OK stored aa"]
  })
}

test "an upload that can't be saved isn't confirmed" {
  with_server(() => {
    set_disk_fault(:full)
    expect upload("aa", ["Door open"]) == "ERR down"
    set_disk_fault(:ok)
    expect upload("aa", ["Door open"]) == "OK stored aa"
  })
}

test "after a line that isn't a command, or a bad size, nothing more is run" {
  with_server(() => {
    (line, why) = each(
      ("HELLO", "that isn't a command"),
      ("UPLOAD 16777217", "UPLOAD takes a size of at most 16777216 bytes"),
      ("UPLOAD", "UPLOAD takes a size of at most 16777216 bytes"),
    )
    reply = write_bytes("stranger", "{line}\nUPLOAD 0\n", 1s)
    expect reply.bytes() == "ERR request {why}\n" and reply.is_closed()
  })
}
