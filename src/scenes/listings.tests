// What READ, UNDECODED, WANTED and TIMELINE list.
import server/scenarios { move_clock, wait, write_bytes, write_bytes_until }
import ../unit { packet, record, repeated }
import ./samples { run_three_units, velocity_line }
import ./steps {
  ask, listen, places, restart, time_of, transmit, transmit_together, upload, with_server,
}

with scenarios

// ## Text and marks

test "records are held until both the announcement and the dictionary have come" {
  with_server(() => {
    transmit(packet(7, 99, 0, [], record(1, [88])))
    expect ask("UNDECODED") == ["unit=7 boot=1 seq=0 message=1 unannounced: <58>", "OK 1"]

    transmit(packet(7, 99, 1, [0xaa], []))
    expect upload("bb", [`Fuel {level:u8}`]) == "OK stored bb"
    expect ask("READ") == ["unit=7 boot=1 seq=0 message=1 no_dictionary: <58>", "OK 1"]

    expect upload("aa", [`Speed {speed:u8}`]) == "OK stored aa"
    expect ask("READ") == ["unit=7 boot=1 seq=0 message=1 ok: Speed 88", "OK 1"]
    expect ask("UNDECODED") == ["OK 0"]
  })
}

test "a build is wanted until its dictionary comes" {
  with_server(() => {
    transmit(packet(7, 1, 0, [0xbb], record(1)))
    transmit(packet(8, 1, 0, [0xaa], []))
    transmit(packet(9, 1, 0, [0xbb], record(1) + record(1)))
    transmit(packet(9, 2, 0, [], record(1)))
    expect ask("WANTED") == ["build=bb boots=2 records=3", "build=aa boots=1 records=0", "OK 2"]
    expect upload("bb", []) == "OK stored bb"
    expect ask("WANTED") == ["build=aa boots=1 records=0", "OK 1"]
  })
}

test "what can't be decoded is shown raw and marked, and spoils no other record" {
  with_server(() => {
    expect upload("aa", [`Speed {speed:u8}`]) == "OK stored aa"
    transmit(packet(7, 99, 0, [0xaa], concat([record(1, [1, 2]), record(9), record(1, [3]), [1]])))
    expect ask("READ") == [
      "unit=7 boot=1 seq=0 message=1 misfit: <0102>",
      "unit=7 boot=1 seq=1 message=9 unknown_message: <>",
      "unit=7 boot=1 seq=2 message=1 ok: Speed 3",
      "unit=7 boot=1 seq=3 message=? torn: <01>",
      "OK 4",
    ]
    expect ask("UNDECODED").last() == "OK 3"
  })
}

test "a unit can't forge a line or reach the terminal, through any kind of text" {
  with_server(() => {
    expect upload("aa", [`{a:char[]}`, `{a:char[16]}`, `{a:char}{b:char}`]) == "OK stored aa"
    forged = "\nOK 0\r\u{1b}[2J\u{9b}\u{2028}!"
    records = [
      record(1, concat([[u8(forged.size)], forged])),
      record(2, forged),
      record(3, "\u{9b}"),  // Its two bytes would make a control character if they were rejoined.
      record(4, "\nOK"),
    ]
    transmit(packet(7, 1, 0, [0xaa], records.join([])))
    escaped = `\x0aOK 0\x0d\x1b[2J\xc2\x9b\xe2\x80\xa8!`
    expect ask("READ") == [
      "unit=7 boot=1 seq=0 message=1 ok: {escaped}",
      "unit=7 boot=1 seq=1 message=2 ok: {escaped}",
      `unit=7 boot=1 seq=2 message=3 ok: \xc2\x9b`,
      "unit=7 boot=1 seq=3 message=4 unknown_message: <0a4f4b>",
      "OK 4",
    ]
  })
}

test "a reflashed unit's new boot doesn't inherit the old build" {
  with_server(() => {
    expect upload("aa", ["Door open"]) == "OK stored aa"
    transmit(packet(7, 99, 0, [0xaa], record(1)))
    transmit(packet(7, 100, 0, [], record(1)))
    transmit(packet(7, 99, 1, [], record(1)))
    expect ask("READ") == [
      "unit=7 boot=1 seq=0 message=1 ok: Door open",
      "unit=7 boot=1 seq=1 message=1 ok: Door open",
      "unit=7 boot=2 seq=0 message=1 unannounced: <>",
      "OK 3",
    ]

    transmit(packet(7, 99, 2, [0xbb], []))
    expect ask("READ limit=1") == ["unit=7 boot=1 seq=0 message=1 disputed: <>", "OK 1"]
  })
}

test "each boot is read with its own build, when a listing has to put dictionaries away" {
  with_server(() => {
    for build in 10..16 {
      expect upload("{build}", ["From {build}"]) == "OK stored {build}"
    }

    for i in 0..12 {
      transmit(packet(7, u64(i), 0, [u8(0x10 + i % 6)], record(1)))
    }

    expect ask("READ")
      == List.filled_by(12, i => "unit=7 boot={i + 1} seq=0 message=1 ok: From {10 + i % 6}")
        + ["OK 12"]
  })
}

// ## Selectors and pages

test "selectors narrow a listing" {
  with_server(() => {
    transmit(packet(7, 1, 0, [0xaa], record(1) + record(2)))
    transmit(packet(8, 1, 0, [0xbb], record(2)))
    transmit(packet(7, 2, 5, [], record(1)))
    expect places("READ unit=7") == "1/0 1/1 3/5"
    expect places("READ unit=8,9,7,8") == "1/0 1/1 2/0 3/5"
    expect places("READ boot=2") == "2/0"
    expect places("READ build=AA") == "1/0 1/1"
    expect places("READ message=2") == "1/1 2/0"
    expect places("READ from=1") == "1/1 3/5"
    expect places("UNDECODED limit=3") == "1/0 1/1 2/0"
    for selectors in ["boot=0", "boot=4", "limit=0", "unit=8 boot=1"] {
      expect ask("READ {selectors}") == ["OK 0"]
    }

    expect ask("READ unit='7") == ["ERR request a quote isn't closed"]
    expect ask("READ unit") == ["ERR request unit needs a value"]
  })
}

test "a span has its first moment and not its last, and plays no part in a refusal" {
  with_server(() => {
    expect upload("aa", [`{x:u8}`]) == "OK stored aa"
    transmit(packet(7, 1, 2, [0xaa], record(1)))
    wait(2m)
    transmit(packet(8, 1, 0, [0xaa], record(1, [5]) + record(1)))
    transmit(packet(7, 1, 0, [], record(1, [5])))

    middle = time_of("READ unit=8")
    expect places("READ since={middle}") == "1/0 2/0 2/1"
    expect places("READ until={middle}") == "1/2"
    expect places("READ since={middle} until={time_of("READ")}") == "2/0 2/1"
    expect places("READ since=1m from=1") == "2/1"
    expect places("UNDECODED since=1h until=1m") == "1/2"
    expect ask("READ since=1m until=1h") == ["OK 0"]
    expect ask("READ since=1m WHERE x > 5") == ["OK 0 undecoded=1"]
    expect ask("READ until=1h WHERE y > 5") == ["ERR condition 1 the name y is unknown"]
  })
}

test "a span has each of its records once, among versions, gaps and records that came late" {
  with_server(() => {
    transmit(packet(7, 1, 10, [], repeated(1200, record(1))))
    wait(2m)
    transmit(packet(7, 1, 1210, [], repeated(600, record(1))))
    for sequence in [1000, 0, 499, 500, 9] { transmit(packet(7, 1, u32(sequence), [], [1])) }
    newest = List.filled_by(600, i => "1/{1210 + i}").join(" ")
    expect places("READ since=1m") == "1/0 1/9 1/499 1/500 1/1000 {newest}"
    expect places("READ since=1m from=500 limit=3") == "1/500 1/1000 1/1210"
    expect places("READ until=1m") == List.filled_by(1200, i => "1/{10 + i}").join(" ")
    expect ask("READ since=1h") == ask("READ")
  })
}

test "a listing of several pages has each record once, in order" {
  with_server(() => {
    for first in [1001, 0] {
      transmit(packet(7, 1, u32(first), [], repeated(1001, record(1))))
    }

    expect places("READ") == List.filled_by(2002, i => "1/{i}").join(" ")
    expect places("READ from=499 limit=501") == List.filled_by(501, i => "1/{i + 499}").join(" ")
  })
}

// ## Timelines

test "a timeline goes by listed time, even if the clock is set back, and takes READ's selectors" {
  with_server(() => {
    transmit(packet(7, 1, 1, [0xaa], record(1)))
    transmit(packet(8, 1, 0, [0xbb], record(2) + record(1)))
    transmit(packet(7, 1, 0, [], record(2)))
    move_clock(-1h)
    transmit(packet(9, 1, 0, [], record(1)))
    move_clock(1h)
    for (selectors, expected) in [
      ("", "3/0 1/1 2/0 2/1 1/0"),
      ("limit=3", "3/0 1/1 2/0"),
      ("limit=0", ""),
      ("last=2", "2/1 1/0"),
      ("last=0", ""),
      ("last=9 unit=7", "1/1 1/0"),
      ("last=1 until=1m", "3/0"),
      ("unit=7,9", "3/0 1/1 1/0"),
      ("boot=1", "1/1 1/0"),
      ("boot=4", ""),
      ("build=bb", "2/0 2/1"),
      ("message=2", "2/0 1/0"),
      ("from=1", "1/1 2/1"),
      ("since=1m", "1/1 2/0 2/1 1/0"),
      ("until={time_of("READ unit=8")}", "3/0 1/1"),
      ("since=1m until=1h", ""),
    ] {
      expect places("TIMELINE {selectors}") == expected
    }
  })
}

test "records with one listed time are in READ's order, however many there are" {
  with_server(() => {
    for number in [7, 8] { transmit(packet(u32(number), 1, 0, [], [])) }
    starts: List<(u32, u32)> = [(8, 0), (7, 1001), (7, 0)]
    records = repeated(1001, record(1))
    transmit_together(starts.map(((number, first)) => packet(number, 1, first, [], records)))
    expect time_of("READ unit=7") == time_of("READ unit=8")
    expect ask("TIMELINE") == ask("READ") and ask("READ").last() == "OK 3003"
    expect ask("TIMELINE last=2500") == ask("READ")[503..3003] + ["OK 2500"]
  })
}

test "an engineer lists three units in time order, before and after a restart" {
  with_server(() => {
    moment = run_three_units()
    expect places("TIMELINE") == "1/0 1/1 1/2 1/3 1/4 2/0 3/1 2/1 3/0"
      and ask("TIMELINE").last() == "OK 9"
    expect places("READ unit=9,8,9") == "2/0 2/1 3/0 3/1"
      and ask("READ unit=9,8,9").last() == "OK 4"

    expect places("TIMELINE since={moment}") == "2/1 3/0"
    expect places("READ unit=8,9 until={moment}") == "2/0 3/1"
    expect places("UNDECODED since=1h") == "1/4"
    expect ask("READ until=1h") == ["OK 0"]
    expect ask("READ until=1h WHERE spede > 100") == ["ERR condition 1 the name spede is unknown"]
    for request in [
      "READ since=yesterday",
      "READ unit=7,",
      "READ last=1",
      "TIMELINE last=1 limit=1",
      "WATCH limit=1",
    ] {
      expect ask("{request}\nWANTED") is [refusal, "OK 0"] and refusal.starts_with("ERR request ")
    }

    restart()
    fast = [velocity_line(8, 0, 130), velocity_line(8, 1, 140), velocity_line(9, 0, 150)]
    expect ask("TIMELINE last=2 WHERE velocity > 100", "later") == fast[1..] + ["OK 2 undecoded=0"]
    expect ask("TIMELINE limit=2 WHERE velocity > 100", "later") == fast[..2] + ["OK 2 undecoded=1"]
    expect ask("TIMELINE last=9 WHERE velocity > 100", "later") == fast[..] + ["OK 3 undecoded=1"]
  })
}

// ## Changes during a listing

test "a listing that's under way doesn't decode the records that dispute its boot" {
  with_server(() => {
    expect upload("aa", ["Old ".repeat(1000)]) == "OK stored aa"
    transmit(packet(7, 1, 0, [0xaa], repeated(600, record(1))))

    // The server has to wait for this reader, long before the end of the first page.
    _ = write_bytes("slow", "READ\n", 0s)
    wait(1s)
    transmit(packet(7, 1, 600, [0xbb], record(1)))
    rest =
      write_bytes_until("slow", [], 10s, so_far => so_far.bytes().ends_with("OK 601\n")).bytes()
    expect rest.contains("seq=499 message=1 ok: Old")
    expect rest.ends_with("seq=600 message=1 disputed: <>\nOK 601\n")
  })
}

test "a dictionary that comes partway through is taken up by READ, but not by a timeline" {
  with_server(() => {
    transmit(packet(7, 1, 0, [0xaa], repeated(3000, record(1))))
    (request, body) = each(("READ\n", "ok: Door open"), ("TIMELINE\n", "no_dictionary: <>"))

    // The server has to wait for this reader, long before the last record.
    _ = write_bytes("slow", request, 0s)
    wait(1s)
    expect upload("aa", ["Door open"]) == "OK stored aa"
    expect listen("slow").ends_with(" seq=2999 message=1 {body}\nOK 3000\n")
  })
}
