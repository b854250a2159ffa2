// The steps that all scenes share. A scene runs the real main on a simulated network, disk and
// clock.
import tasks
import time
import server/scenarios {
  send_sigterm, start, udp_connect_to, wait, write_bytes, write_bytes_until,
}
import ../main
import ../unit

pub fn with_server(scenario: fn()) {
  scenarios.run(
    main.main,
    settings: ["--collect", "127.0.0.1:5140", "--listen", "127.0.0.1:8090"],
    () => {
      udp_connect_to("bench", 5140)
      scenario()
    },
  )
}

// This closes every connection, so the steps after it need new names for theirs.
pub fn restart() {
  send_sigterm()
  start([])
}

// ## A unit

// Sends a datagram, and allows time for it to be saved.
pub fn transmit(bytes: [u8]) { expect write_bytes("bench", bytes, 200ms).bytes().is_empty() }

// They all arrive before the server can save one.
pub fn transmit_together(datagrams: [List<u8>]) {
  _ = tasks.map(datagrams, bytes => write_bytes("bench", bytes, 0s))
  wait(1s)
}

// ## A client

// Sends bytes on the named connection, which stays open. Returns the reply, or as much as came.
pub fn send(connection: Str, bytes: Str) -> Text {
  reply = write_bytes_until(connection, bytes, 10s, so_far => is_whole_reply(so_far.bytes()))
  reply.bytes().utf8_lossy().trim_end()
}

fn is_whole_reply(bytes: [u8]) -> Bool {
  bytes.ends_with("\n")
    and bytes.split('\n').any(line => line.starts_with("OK") or line.starts_with("ERR"))
}

// Sends bytes on the named connection, and returns all that comes within a second.
pub fn listen(connection: Str, bytes: Str = "") -> Text {
  write_bytes_until(connection, bytes, 1s, _ => false).bytes().utf8_lossy()
}

pub fn upload_request(source: Str) -> Text { "UPLOAD {source.size}\n{source}" }

pub fn upload(build: Str, texts: [Str], connection: Str = "builder") -> Text {
  send(connection, upload_request(unit.dictionary(build, texts)))
}

// Returns the reply's lines, without the time that they begin with.
pub fn ask(request: Str, connection: Str = "engineer") -> List<Text> {
  without_times(send(connection, "{request}\n"))
}

// Returns "boot/seq" for each record that's listed.
pub fn places(request: Str) -> Text {
  found = ask(request).filter_map(line => match line.words().list() {
    [_, boot, sequence, _, ..] =>
      "{try boot.strip_prefix("boot=")}/{try sequence.strip_prefix("seq=")}"
    else => none
  })

  found.join(" ")
}

// The time that's listed for the first record that the request finds.
pub fn time_of(request: Str) -> Text { copy send("engineer", "{request}\n").cut(' ').0 }

pub fn watch(connection: Str, words: Str = "") -> List<Text> {
  without_times(listen(connection, "WATCH {words}\n"))
}

pub fn news(connection: Str) -> List<Text> { without_times(listen(connection)) }

// ## Taking a reply apart

pub fn without_times(reply: Str) -> List<Text> {
  reply.lines().map(line => match line.cut(' ') {
    (first, some(rest)) if time.parse(first) is not none => copy rest
    else => copy line
  })
}

// Adds up the numbers that the reply's lines give for this name.
pub fn total(lines: [Text], name: Str) -> Int {
  lines.sum(line => line.words().list().sum(word => word.strip_prefix("{name}=")?.to_int() else 0))
}
