// These tests run the real main on a simulated network, disk and clock.
import time
import server/scenarios {
  power_loss, set_disk_fault, start, write_bytes, write_bytes_until, udp_connect_to, wait,
  send_sigterm, checkpoint,
}
import ./unit { packet, record }

with scenarios

fn with_server(scenario: fn()) {
  scenarios.run(
    main,
    settings: ["--collect", "127.0.0.1:5140", "--listen", "127.0.0.1:8090"],
    () => {
      udp_connect_to("bench", 5140)
      scenario()
    },
  )
}

// Sends bytes on the named connection, which stays open. Returns the reply, or as much as came.
fn send(connection: Str, bytes: Str) -> Text {
  reply = write_bytes_until(connection, bytes, 10s, so_far => is_whole_reply(so_far.bytes()))
  reply.bytes().utf8_lossy().trim_end()
}

fn is_whole_reply(bytes: [u8]) -> Bool {
  bytes.ends_with("\n")
    and bytes.split('\n').any(line => line.starts_with("OK") or line.starts_with("ERR"))
}

fn upload(build: Str, texts: [Str], connection: Str = "builder") -> Text {
  source = unit.dictionary(build, texts)
  send(connection, "UPLOAD {source.size}\n{source}")
}

// Sends a datagram, and allows time for it to be saved.
fn transmit(bytes: [u8]) { expect write_bytes("bench", bytes, 200ms).bytes().is_empty() }

// Returns the reply's lines, without the time that they begin with.
fn ask(request: Str, connection: Str = "engineer") -> List<Text> {
  send(connection, "{request}\n").lines().map(line => match line.cut(' ') {
    (first, some(rest)) if time.parse(first) is not none => copy rest
    else => copy line
  })
}

// ## Uploads

test "a build keeps its first dictionary, even through a power failure" {
  with_server(() => {
    expect upload("AA", ["Door open"]) == "OK stored aa"
    power_loss()
    start([])
    expect upload("aa", ["Door shut"], "later")
      == "ERR conflict aa already has a different dictionary"
    expect upload("aa", ["Door open"], "later") == "OK unchanged aa"
  })
}

test "a dictionary with a mistake isn't stored" {
  with_server(() => {
    expect upload("aa", [`{a:u24}`]) == "ERR dictionary message 1: the type of a is unknown"
    expect upload("aa", [`{a:u32}`]) == "OK stored aa"
  })
}

test "of two different uploads for one build at once, just one is stored" {
  with_server(() => {
    replies = simulate(only: [], () => tasks.map_index(2, i => upload("aa", ["Text {i}"], "b{i}")))
    expect replies.sorted()
      == ["ERR conflict aa already has a different dictionary", "OK stored aa"]
  })
}

test "an upload that can't be saved isn't confirmed" {
  with_server(() => {
    set_disk_fault(:full)
    expect upload("aa", ["Door open"]) == "ERR down"
    set_disk_fault(:ok)
    expect upload("aa", ["Door open"]) == "OK stored aa"
  })
}

test "after a line that isn't a command, or a bad size, nothing more is run" {
  with_server(() => {
    (line, why) = each(
      ("HELLO", "that isn't a command"),
      ("UPLOAD 16777217", "UPLOAD takes a size of at most 16777216 bytes"),
      ("UPLOAD", "UPLOAD takes a size of at most 16777216 bytes"),
    )
    reply = write_bytes("stranger", "{line}\nUPLOAD 0\n", 1s)
    expect reply.bytes() == "ERR request {why}\n" and reply.is_closed()
  })
}

// ## Collecting

test "boots are listed in the order that they were heard from" {
  with_server(() => {
    transmit(packet(7, 99, 2, [], record(1)))
    transmit(packet(3, 50, 0, [0xaa], record(1) + record(2)))
    transmit("GET / HTTP/1.1")
    expect ask("BOOTS") == [
      "unit=7 boot=1 build=unannounced records=1 lost=2",
      "unit=3 boot=2 build=aa records=2 lost=0",
      "OK 2",
    ]
    expect ask("BOOTS now") == ["ERR request BOOTS takes no arguments"]
    expect ask("STATUS") == ["OK datagrams=3 unreadable=1 unsaved=0 dropped=0"]
  })
}

test "records wait while the disk is full, and are saved afterward" {
  with_server(() => {
    set_disk_fault(:full)
    for sequence in 0..3 { transmit(packet(7, 99, u32(sequence), [], record(1))) }
    expect ask("BOOTS") == ["OK 0"]
    expect ask("STATUS") == ["OK datagrams=3 unreadable=0 unsaved=3 dropped=0"]

    set_disk_fault(:ok)
    wait(5s)
    expect ask("BOOTS") == ["unit=7 boot=1 build=unannounced records=3 lost=0", "OK 1"]
    expect ask("STATUS") == ["OK datagrams=3 unreadable=0 unsaved=0 dropped=0"]
  })
}

test "a shutdown saves the records that are still waiting" {
  with_server(() => {
    set_disk_fault(:slow(1s))
    for sequence in 0..3 { transmit(packet(7, 99, u32(sequence), [], record(1))) }
    since = checkpoint()
    send_sigterm()
    expect since.exit_codes() == [0]

    set_disk_fault(:ok)
    start([])
    expect ask("BOOTS") == ["unit=7 boot=1 build=unannounced records=3 lost=0", "OK 1"]
  })
}

// ## Reading

test "records are held until both the announcement and the dictionary have come" {
  with_server(() => {
    transmit(packet(7, 99, 0, [], record(1, [88])))
    expect ask("UNDECODED") == ["unit=7 boot=1 seq=0 message=1 unannounced: <58>", "OK 1"]

    transmit(packet(7, 99, 1, [0xaa], []))
    expect upload("bb", [`Fuel {level:u8}`]) == "OK stored bb"
    expect ask("READ") == ["unit=7 boot=1 seq=0 message=1 no_dictionary: <58>", "OK 1"]

    expect upload("aa", [`Speed {speed:u8}`]) == "OK stored aa"
    expect ask("READ") == ["unit=7 boot=1 seq=0 message=1 ok: Speed 88", "OK 1"]
    expect ask("UNDECODED") == ["OK 0"]
  })
}

test "a build is wanted until its dictionary comes" {
  with_server(() => {
    transmit(packet(7, 1, 0, [0xbb], record(1)))
    transmit(packet(8, 1, 0, [0xaa], []))
    transmit(packet(9, 1, 0, [0xbb], record(1) + record(1)))
    transmit(packet(9, 2, 0, [], record(1)))
    expect ask("WANTED") == ["build=bb boots=2 records=3", "build=aa boots=1 records=0", "OK 2"]
    expect upload("bb", []) == "OK stored bb"
    expect ask("WANTED") == ["build=aa boots=1 records=0", "OK 1"]
  })
}

test "what can't be decoded is shown raw and marked, and spoils no other record" {
  with_server(() => {
    expect upload("aa", [`Speed {speed:u8}`]) == "OK stored aa"
    transmit(packet(7, 99, 0, [0xaa], concat([record(1, [1, 2]), record(9), record(1, [3]), [1]])))
    expect ask("READ") == [
      "unit=7 boot=1 seq=0 message=1 misfit: <0102>",
      "unit=7 boot=1 seq=1 message=9 unknown_message: <>",
      "unit=7 boot=1 seq=2 message=1 ok: Speed 3",
      "unit=7 boot=1 seq=3 message=? torn: <01>",
      "OK 4",
    ]
    expect ask("UNDECODED").last() == "OK 3"
  })
}

test "a reflashed unit's new boot doesn't inherit the old build" {
  with_server(() => {
    expect upload("aa", ["Door open"]) == "OK stored aa"
    transmit(packet(7, 99, 0, [0xaa], record(1)))
    transmit(packet(7, 100, 0, [], record(1)))
    transmit(packet(7, 99, 1, [], record(1)))
    expect ask("READ") == [
      "unit=7 boot=1 seq=0 message=1 ok: Door open",
      "unit=7 boot=1 seq=1 message=1 ok: Door open",
      "unit=7 boot=2 seq=0 message=1 unannounced: <>",
      "OK 3",
    ]

    transmit(packet(7, 99, 2, [0xbb], []))
    expect ask("READ limit=1") == ["unit=7 boot=1 seq=0 message=1 disputed: <>", "OK 1"]
  })
}

test "each boot is read with its own build, when there are more builds than a listing keeps loaded" {
  with_server(() => {
    for build in 10..16 {
      expect upload("{build}", ["From {build}"]) == "OK stored {build}"
    }

    for i in 0..12 {
      transmit(packet(7, u64(i), 0, [u8(0x10 + i % 6)], record(1)))
    }

    expect ask("READ")
      == List.filled_by(12, i => "unit=7 boot={i + 1} seq=0 message=1 ok: From {10 + i % 6}")
        + ["OK 12"]
  })
}

// Returns "boot/seq" for each record that's listed.
fn places(request: Str) -> Text {
  found = ask(request).filter_map(line => match line.words().list() {
    [_, boot, sequence, _, ..] =>
      "{try boot.strip_prefix("boot=")}/{try sequence.strip_prefix("seq=")}"
    else => none
  })

  found.join(" ")
}

test "selectors narrow a listing" {
  with_server(() => {
    transmit(packet(7, 1, 0, [0xaa], record(1) + record(2)))
    transmit(packet(8, 1, 0, [0xbb], record(2)))
    transmit(packet(7, 2, 5, [], record(1)))
    expect places("READ unit=7") == "1/0 1/1 3/5"
    expect places("READ boot=2") == "2/0"
    expect places("READ build=AA") == "1/0 1/1"
    expect places("READ message=2") == "1/1 2/0"
    expect places("READ from=1") == "1/1 3/5"
    expect places("UNDECODED limit=3") == "1/0 1/1 2/0"
    for selectors in ["boot=0", "boot=4", "limit=0", "unit=8 boot=1"] {
      expect ask("READ {selectors}") == ["OK 0"]
    }

    expect ask("READ unit='7") == ["ERR request a quote isn't closed"]
    expect ask("READ unit") == ["ERR request unit needs a value"]
  })
}

test "a listing of several pages has each record once, in order" {
  with_server(() => {
    for first in [1001, 0] {
      transmit(packet(7, 1, u32(first), [], List.filled(1001, record(1)).flat_map(it => it)))
    }

    expect places("READ") == List.filled_by(2002, i => "1/{i}").join(" ")
    expect places("READ from=499 limit=501") == List.filled_by(501, i => "1/{i + 499}").join(" ")
  })
}

test "a filter finds records by their values, and says how many it couldn't look into" {
  with_server(() => {
    expect upload("aa", [`{speed:u8} km/h in {gear:gear}`, `Tester {who:char[]}`]) == "OK stored aa"
    records = [record(1, [90, 1]), record(1, [9, 255]), record(1, [1]), record(2, "\u{3}A B")]
    transmit(packet(7, 1, 0, [0xaa], records.flat_map(it => it)))
    expect ask("READ WHERE speed > 5 AND gear = reverse")
      == ["unit=7 boot=1 seq=1 message=1 ok: 9 km/h in reverse", "OK 1 undecoded=1"]
    expect ask(`READ message=2 WHERE who = "A B"`)
      == ["unit=7 boot=1 seq=3 message=2 ok: Tester A B", "OK 1 undecoded=0"]
    expect ask("UNDECODED WHERE speed > 5")
      == ["ERR request an undecoded record has no values to test"]
  })
}
