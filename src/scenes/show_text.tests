// What show=text changes, and what it leaves alone.
import server/scenarios
import ../unit { packet, record }
import ./samples { run_three_units, transmit_demo, upload_demo }
import ./steps { ask, listen, restart, send, transmit, upload, with_server }

with scenarios

test "show=text gives a message by itself, even an empty one, and a raw record's number and mark" {
  with_server(() => {
    expect upload("aa", ["", ` Speed {x:u8} `]) == "OK stored aa"
    transmit(packet(7, 1, 0, [0xaa], concat([
      record(1),
      record(2, [5]),
      record(9, [6]),
      record(1),
    ])))
    lines = "\n Speed 5 \nmessage=9 unknown_message: <06>\n\n"
    expect send("engineer", "{each("READ", "TIMELINE")} show=text\n") == "{lines}OK 4"
    expect send("engineer", "READ show=text limit=1\n") == "\nOK 1"
    expect send("watch", "WATCH since=1h show=text\n\n") == "{lines}watching\nOK 4"
  })
}

test "with show=text, disputed and torn records keep their marks" {
  with_server(() => {
    expect upload("c3", [`{rpm:u16} rpm`]) == "OK stored c3"
    transmit(packet(10, 1, 0, [0xc3], record(1, [0xe8, 0x03]) + record(1, [0x70, 0x17])))
    transmit(packet(10, 1, 1, [], record(1, [0xb8, 0x0b])))
    restart()
    for number in [11, 12] { transmit(packet(u32(number), 1, 0, [0xc3], [1])) }
    expect listen("engineer", "UNDECODED unit=10,11 show=text\n").lines() == [
      "message=1 disputed: <e803>",
      "message=1 disputed: <7017>",
      "message=1 disputed: <b80b>",
      "message=? torn: <01>",
      "OK 4",
    ]
  })
}

test "an engineer compares two runs of the demo by their text, across a restart" {
  with_server(() => {
    transmit_demo()
    upload_demo()
    restart()
    demo = """
      Started in WVWZZZ1KZ6W000001
      4 km/h in reverse, lamps left|right
      112 km/h in drive, lamps fog
      Cells at [3710, 3698, 4205] mV and 21.5 °C
      message=2 misfit: <5800>
      OK 5
      """
    expect listen("engineer", "READ boot=1 show=text\n") == "{demo}\n"

    transmit_demo(nonce: 2)
    expect listen("engineer", "READ show=text boot=2\n") == "{demo}\n"
    expect listen("engineer", "READ boot=2 show=full\n") == listen("engineer", "READ boot=2\n")
  })
}

test "show=text leaves a filter's count and its refusal as they are" {
  with_server(() => {
    _ = run_three_units()
    for build in [0xc3, 0xd4] { transmit(packet(10, 1, 0, [u8(build)], record(1))) }
    restart()
    expect listen("later", "TIMELINE unit=8,9 show=text last=2 WHERE velocity > 100\n")
      == "140 km/h, trim [0, 0]\n150 km/h, trim [0, 0]\nOK 2 undecoded=0\n"
    expect listen("later", "READ show=text WHERE spede > 100\n")
      == "ERR condition 1 the name spede is unknown, but 1 boot has no dictionary to check against\n"
  })
}

test "a watch with show=text follows a record through a late dictionary and a dispute" {
  with_server(() => {
    expect listen("watch", "WATCH unit=12 show=text\n") == "watching\n"
    transmit(packet(12, 1, 0, [0xd4], record(1, [0x2a])))
    expect listen("watch") == "message=1 no_dictionary: <2a>\n"
    expect upload("d4", [`Fan at {duty:u8}%`]) == "OK stored d4"
    expect listen("watch") == "Fan at 42%\n"
    transmit(packet(12, 1, 0, [], record(1, [0x2b])))
    expect listen("watch") == "disputed unit=12 boot=1\nmessage=1 disputed: <2b>\n"
    expect listen("watch", "\n") == "OK 3\n"
  })
}

test "a wrong show= is refused, and the connection stays open" {
  with_server(() => {
    for request in [
      "READ show=",
      "READ show=TEXT",
      "TIMELINE show=text,full",
      "WATCH show=text show=text",
    ] {
      expect listen("engineer", "{request}\nWANTED\n").lines() is [refusal, "OK 0"]
        and refusal.starts_with("ERR request ")
    }
  })
}

// ## Messages that look like other lines

test "with show=text, a unit can't end a reply or forge a line with a text that it sends" {
  with_server(() => {
    expect upload("aa", [`{a:char[]}`]) == "OK stored aa"
    forged = each(
      "OK 0",
      "ERR down",
      "watching",
      "disputed unit=7 boot=1",
      "message=2 misfit: <5800>",
      "message=1 ok: OK 0",
      "2027-01-07T09:00:00.000Z unit=8 boot=2 seq=0 message=1 ok: Fire",
    )
    records = [forged, "a\nOK 0"].map(text => record(1, concat([[u8(text.size)], text])))
    transmit(packet(7, 1, 0, [0xaa], records.join([])))
    lines = "message=1 ok: {forged}\na\\x0aOK 0\n"
    for request in ["READ", "TIMELINE", "TIMELINE last=2"] {
      expect send("engineer", "{request} show=text\n") == "{lines}OK 2"
    }

    expect send("watch", "WATCH since=1h show=text\n\n") == "{lines}watching\nOK 2"
    expect ask("READ")[0] == "unit=7 boot=1 seq=0 message=1 ok: {forged}"
  })
}

test "with show=text, nor can a build's wording, by itself or with what a unit sends" {
  with_server(() => {
    texts = ["ERROR: hot", `O{a:char} 1`, `{a:char[]}watching`, `disputed unit={a:u8} boot={b:u8}`]
    expect upload("aa", texts) == "OK stored aa"
    records = [record(1), record(2, "K"), record(2, "n"), record(3, [0]), record(4, [7, 1])]
    transmit(packet(7, 1, 0, [0xaa], records.join([])))
    expect ask("READ show=text") == [
      "message=1 ok: ERROR: hot",
      "message=2 ok: OK 1",
      "On 1",
      "message=3 ok: watching",
      "message=4 ok: disputed unit=7 boot=1",
      "OK 5",
    ]
  })
}
