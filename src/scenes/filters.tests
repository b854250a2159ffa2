// What conditions find, and which are refused.
import tasks
import server/scenarios
import ../unit { packet, record, repeated }
import ./samples { run_seven_builds, transmit_demo, upload_demo }
import ./steps { ask, listen, news, send, transmit, upload, watch, with_server }

with scenarios

// ## Finding records

test "a filter finds records by their values, and says how many it couldn't look into" {
  with_server(() => {
    expect upload("aa", [`{speed:u8} km/h in {gear:gear}`, `Tester {who:char[]}`]) == "OK stored aa"
    records = [record(1, [90, 1]), record(1, [9, 255]), record(1, [1]), record(2, "\u{3}A B")]
    transmit(packet(7, 1, 0, [0xaa], records.join([])))
    expect ask("READ WHERE speed > 5 AND gear = reverse")
      == ["unit=7 boot=1 seq=1 message=1 ok: 9 km/h in reverse", "OK 1 undecoded=1"]
    expect ask(`READ message=2 WHERE who = "A B"`)
      == ["unit=7 boot=1 seq=3 message=2 ok: Tester A B", "OK 1 undecoded=0"]
    expect ask("UNDECODED WHERE speed > 5")
      == ["ERR request an undecoded record has no values to test"]
  })
}

test "a value that's copied from a listing finds its record" {
  with_server(() => {
    (declared, bytes, shown): (Str, List<u8>, Str) = each<(Str, List<u8>, Str)>(
      (`{x:gear}`, [7], "unknown(7)"),
      (`{x:lamps}`, [9, 0], "left|0x8"),
      (`{x:char[4]}`, copy "ok\r\n".bytes, `ok\x0d\x0a`),
      (`{x:char[2]}`, [0xb0, 'C'], `\xb0C`),
      (`{x:char[3]}`, copy `a\b`.bytes, `a\\b`),
    )
    expect upload("aa", [declared]) == "OK stored aa"
    transmit(packet(7, 1, 0, [0xaa], record(1, bytes)))
    line = "unit=7 boot=1 seq=0 message=1 ok: {shown}"
    expect ask("READ") == [line, "OK 1"]
    expect ask("READ WHERE x = '{shown}'") == [line, "OK 1 undecoded=0"]
    expect ask("READ WHERE x has '{shown}'") == [line, "OK 1 undecoded=0"]
    expect ask("READ WHERE x != '{shown}'") == ["OK 0 undecoded=0"]
  })
}

test "every request filters seven builds that ran side by side, one with a late dictionary" {
  with_server(() => {
    run_seven_builds()
    words = "show=text WHERE v > 4 AND v < 13"
    expect ask("READ {words}") == ["b1 11", "b2 12", "b5 5", "b6 6", "OK 4 undecoded=2"]
    expect ask("TIMELINE {words}") == ["b5 5", "b6 6", "b1 11", "b2 12", "OK 4 undecoded=2"]
    expect ask("TIMELINE last=2 {words}") == ["b1 11", "b2 12", "OK 2 undecoded=1"]

    expect watch("watch", "since=1h {words}") == ["b5 5", "b6 6", "b1 11", "b2 12", "watching"]
    expect upload("07", [`b7 {v:u8}`]) == "OK stored 07"
    expect news("watch") == ["b7 7"]
    expect ask("", "watch") == ["OK 5 undecoded=0"]
  })
}

// ## Numbers

test "a negative zero keeps its sign, and a filter takes it for zero" {
  with_server(() => {
    expect upload("aa", [`{a:f32} {b:f64}`]) == "OK stored aa"
    transmit(packet(7, 1, 0, [0xaa], record(1, [0, 0, 0, 0x80, 0, 0, 0, 0, 0, 0, 0, 0x80])))
    expect ask("READ WHERE a = 0 AND b = 0")
      == ["unit=7 boot=1 seq=0 message=1 ok: -0 -0", "OK 1 undecoded=0"]
  })
}

test "a float is found by a number with a fraction" {
  with_server(() => {
    transmit_demo()
    upload_demo()
    expect ask("READ boot=1 show=text WHERE heat = 21.5")
      == ["Cells at [3710, 3698, 4205] mV and 21.5 °C", "OK 1 undecoded=1"]
  })
}

fn count_record(count: u64) -> List<u8> { record(1, count.le_bytes()) }

test "an engineer tells two large counts apart, with a fraction or an exponent" {
  with_server(() => {
    expect upload("aa", [`count {n:u64}`]) == "OK stored aa"
    records = count_record(9007199254740992) + count_record(9007199254740993)
    transmit(packet(13, 1, 0, [0xaa], records))
    for (filter, found) in [
      ("n = 9007199254740992.0", "count 9007199254740992\nOK 1"),
      ("n > 9007199254740992.5", "count 9007199254740993\nOK 1"),
      ("n = 9.007199254740993e15", "count 9007199254740993\nOK 1"),
      ("n = 9007199254740992.5", "OK 0"),
    ] {
      expect send("engineer", "READ unit=13 show=text WHERE {filter}\n") == "{found} undecoded=0"
    }
  })
}

test "a number may be spelled in many ways, but one that's too large can't be put in order" {
  with_server(() => {
    expect upload("aa", [`count {n:u64}`]) == "OK stored aa"
    transmit(packet(7, 1, 0, [0xaa], count_record(1)))
    for filter in ["n = 1.", "n > .5", "n = +1.0", "n = +0X1"] {
      expect ask("READ show=text WHERE {filter}") == ["count 1", "OK 1 undecoded=0"]
    }

    expect ask("READ show=text WHERE n = 1_0") == ["ERR condition 1 the value doesn't suit n"]
    expect ask("READ show=text WHERE n = 1e400") == ["OK 0 undecoded=0"]
    expect ask("READ show=text WHERE n < 1e400") == ["ERR request < needs a number"]
  })
}

// ## Filters that fit no message

const speeding: List<Text> = [
  "unit=7 boot=1 seq=2 message=2 ok: 112 km/h in drive, lamps fog",
  "OK 1 undecoded=1",
]

test "a mistyped filter is refused, once there's a dictionary to check it against" {
  with_server(() => {
    transmit_demo()
    expect ask("READ WHERE spede > 100") == ["OK 0 undecoded=5"]

    upload_demo()
    for selectors in ["", "limit=0", "from=99"] {
      expect ask("READ {selectors} WHERE spede > 100")
        == ["ERR condition 1 the name spede is unknown"]
    }

    expect ask("READ WHERE speed > 100") == speeding
    for (filter, why) in [
      ("gear != prak", "the value doesn't suit gear"),
      ("lamps has left|fgo", "the value doesn't suit lamps"),
      ("speed = 112km", "the value doesn't suit speed"),
      ("vin > 5", "the operator doesn't suit vin"),
      ("speed[0] = 4", "the index doesn't suit speed"),
    ] {
      expect ask("READ WHERE {filter}") == ["ERR condition 1 {why}"]
    }

    for filter in [
      "gear = park", "gear = unknown(7)", "lamps has left|0x8", "speed > 70000", "vin has XYZ",
      "cells[9] > 0",
    ] {
      expect ask("READ WHERE {filter}") == ["OK 0 undecoded=1"]
    }

    expect ask("READ WHERE speed > 100 AND heat > 20")
      == ["ERR condition 2 heat is in no message that fits the earlier conditions"]
    expect ask("READ message=3 WHERE speed > 100") == ["ERR condition 1 the name speed is unknown"]
    expect ask("READ message=9 WHERE speed > 100") == ["OK 0 undecoded=0"]
    expect ask("READ WHERE gear > prak") == ["ERR request > needs a number"]
  })
}

test "after a build renames an argument, each name fits just the boots that have it" {
  with_server(() => {
    transmit_demo()
    upload_demo()
    transmit(packet(8, 1, 0, [0xb2], record(1, [0x82, 0, 0, 0, 0, 0x80, 0, 0, 0, 0])))
    expect ask("READ unit=8 WHERE velocity > 100") == ["OK 0 undecoded=1"]
    expect ask("READ WHERE velocity > 100") == [
      "ERR condition 1 the name velocity is unknown, but 1 boot has no dictionary to check against",
    ]

    expect upload("b2", [`{velocity:u16} km/h, trim {trim:f32[2]}`]) == "OK stored b2"
    line = "unit=8 boot=2 seq=0 message=1 ok: 130 km/h, trim [-0, 0]"
    expect ask("READ WHERE velocity > 100") == [line, "OK 1 undecoded=1"]
    expect ask("READ unit=8 WHERE speed > 100") == ["ERR condition 1 the name speed is unknown"]
    expect ask("READ WHERE speed > 100") == speeding

    expect ask("READ unit=8 WHERE trim[0] = 0") == [line, "OK 1 undecoded=0"]
    expect ask("READ unit=8 WHERE trim[1] = -0") == [line, "OK 1 undecoded=0"]
    expect ask("READ unit=8 WHERE trim < 0") == ["OK 0 undecoded=0"]
    expect ask("READ unit=8 WHERE trim[2] = 0") == ["ERR condition 1 the index doesn't suit trim"]
  })
}

test "with more builds than a listing holds, a filter is refused whole or not at all" {
  with_server(() => {
    padding = ".".repeat(4000)  // So that a listing begins to send partway through a page.
    for build in 10..20 {
      expect upload("{build}", [`{x:gear}` + padding]) == "OK stored {build}"
      transmit(packet(7, u64(build), 0, [u8(6 + build)], repeated(10, record(1, [0]))))
    }

    transmit(packet(8, 1, 0, [0xbb], []))
    transmit(packet(8, 2, 0, [0xbb], []))
    doubt = "but 2 boots have no dictionary to check against"
    for filter in ["WHERE x != left", "WHERE x = left", "limit=1 WHERE x != left"] {
      expect ask("READ {filter}") == ["ERR condition 1 the value doesn't suit x, {doubt}"]
    }

    // Only the last boots' build fits, and they've logged nothing.
    expect upload("bb", [`{x:lamps}`]) == "OK stored bb"
    expect ask("READ WHERE x != left") == ask("READ").first_items(100) + ["OK 100 undecoded=0"]
    expect ask("READ WHERE x = left") == ["OK 0 undecoded=0"]
    expect ask("READ limit=0 WHERE x = left") == ["OK 0 undecoded=0"]
  })
}

test "every request refuses a filter that fits none of seven builds, in the same words" {
  with_server(() => {
    run_seven_builds()
    for request in ["READ", "TIMELINE", "TIMELINE last=2", "WATCH since=1h"] {
      expect listen("engineer", "{request} WHERE w > 4\n")
        == "ERR condition 1 the name w is unknown, but 1 boot has no dictionary to check against\n"
    }
  })
}

test "a dictionary that comes during a search can't make a mistyped filter look answered" {
  with_server(() => {
    transmit(packet(7, 1, 0, [0xaa], record(1, [5])))
    (_, reply) = simulate(
      only: [],
      () => tasks.all(
        () => { expect upload("aa", [`Speed {speed:u8}`]) == "OK stored aa" },
        () => ask("READ WHERE spede > 1"),
      ),
    )
    expect reply == ["OK 0 undecoded=1"] or reply == ["ERR condition 1 the name spede is unknown"]
  })
}
