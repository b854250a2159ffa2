// What a watch shows, and when.
import server/scenarios { checkpoint, move_clock, send_sigterm, set_disk_fault, wait, write_bytes }
import ../unit { packet, record, repeated }
import ./samples { run_three_units, velocity, velocity_line }
import ./steps { ask, listen, news, send, transmit, upload, watch, with_server, without_times }

with scenarios

fn unannounced(unit: Int, boot: Int, sequence: Int) -> Text {
  "unit={unit} boot={boot} seq={sequence} message=1 unannounced: <>"
}

// ## Beginning and ending

test "a watch shows what's saved after it began, once, until any line ends it" {
  with_server(() => {
    transmit(packet(7, 1, 0, [], record(1)))
    expect watch("all") == ["watching"] and watch("some", "unit=7 boot=3 message=1") == ["watching"]
    for _ in 0..2 {
      transmit(packet(8, 1, 0, [], record(1)))
      transmit(packet(7, 1, 0, [], record(1) + record(1)))
    }

    expect news("all") == [unannounced(8, 2, 0), unannounced(7, 1, 1)]
    transmit(packet(7, 2, 0, [], record(2) + record(1)))
    expect ask(each("", "BOOTS", "\u{ff}'", "x".repeat(10_000)), "some")
      == [unannounced(7, 3, 1), "OK 1"]
    expect ask("READ boot=2", "some") == [unannounced(8, 2, 0), "OK 1"]
  })
}

test "part of a line doesn't end a watch or hold it up, and what follows the line is a request" {
  with_server(() => {
    expect listen("watch", "WATCH\nsto") == "watching\n"
    wait(5m)
    transmit(packet(7, 1, 0, [], record(1)))
    expect news("watch") == [unannounced(7, 1, 0)]
    expect listen("watch", "p\r\nWATCH\n\nWANTED\n") == "OK 1\nwatching\nOK 0\nOK 0\n"
  })
}

test "with since, a watch has every record from that time on, and no earlier one" {
  with_server(() => {
    transmit(packet(7, 1, 0, [], record(1)))
    wait(2m)
    transmit(packet(8, 1, 0, [], record(1)))
    transmit(packet(7, 1, 1, [], record(1)))
    expect watch("since", "since=1m") == [unannounced(8, 2, 0), unannounced(7, 1, 1), "watching"]
    expect watch("plain") == ["watching"]

    move_clock(-1h)
    transmit(packet(7, 1, 2, [], record(1)))
    move_clock(1h)
    transmit(packet(7, 1, 3, [], record(1)))
    expect ask("", "since") == [unannounced(7, 1, 3), "OK 3"]
    expect ask("", "plain") == [unannounced(7, 1, 2), unannounced(7, 1, 3), "OK 2"]
  })
}

test "a watch shows a record only once it's on disk, even one that arrived before it began" {
  with_server(() => {
    set_disk_fault(:full)
    transmit(packet(7, 1, 0, [], record(1)))
    expect watch("watch") == ["watching"] and news("watch") == []
    set_disk_fault(:ok)
    wait(2s)
    expect news("watch") == [unannounced(7, 1, 0)]
  })
}

// ## Late uploads, announcements and disputes

test "an upload shows each held record once more, in order of time across its boots" {
  with_server(() => {
    transmit(packet(7, 1, 5, [], record(1, [9])))
    expect watch("watch") == ["watching"]
    transmit(packet(7, 1, 1, [], record(1, [1])))
    transmit(packet(8, 1, 0, [0xaa], concat([record(1), record(2), [1]])))
    wait(1h)
    transmit(packet(7, 1, 0, [], record(1, [2])))
    expect news("watch").size == 5
    transmit(packet(7, 1, 0, [0xaa], []))
    expect upload("bb", []) == "OK stored bb" and news("watch") == []

    expect upload("aa", [`Speed {x:u8}`], "later") == "OK stored aa"
    expect news("watch") == [
      "unit=7 boot=1 seq=1 message=1 ok: Speed 1",
      "unit=8 boot=2 seq=0 message=1 misfit: <>",
      "unit=8 boot=2 seq=1 message=2 unknown_message: <>",
      "unit=7 boot=1 seq=0 message=1 ok: Speed 2",
    ]
    expect ask("", "watch") == ["OK 9"]
  })
}

test "an announcement brings a boot's earlier records into a watch on its build" {
  with_server(() => {
    transmit(packet(7, 1, 0, [], record(1) + [1]))
    transmit(packet(8, 1, 0, [], record(1)))
    expect watch("watch", "build=aa since=1h") == ["watching"]
    transmit(packet(8, 1, 0, [0xbb], []))
    transmit(packet(7, 1, 0, [0xaa], []))
    expect news("watch") == [
      "unit=7 boot=1 seq=0 message=1 no_dictionary: <>",
      "unit=7 boot=1 seq=1 message=? torn: <01>",
    ]
    expect upload("aa", ["Door open"]) == "OK stored aa"
    expect news("watch") == ["unit=7 boot=1 seq=0 message=1 ok: Door open"]
    transmit(packet(7, 1, 2, [0xbb], record(1)))
    expect ask("", "watch") == ["disputed unit=7 boot=1", "OK 3"]
  })
}

test "a watch tells of a dispute once, and only for a boot that it has shown" {
  with_server(() => {
    transmit(packet(7, 1, 0, [0xaa], record(1)))
    expect watch("watch") == ["watching"]
    transmit(packet(8, 1, 0, [0xaa], record(1)))
    expect news("watch") == ["unit=8 boot=2 seq=0 message=1 no_dictionary: <>"]
    for number in [7, 8] { transmit(packet(u32(number), 1, 0, [0xbb], [])) }
    expect news("watch") == ["disputed unit=8 boot=2"]

    expect upload("aa", ["Door open"]) == "OK stored aa"
    for number in [7, 8] { transmit(packet(u32(number), 1, 1, [0xcc], record(1))) }
    expect ask("", "watch") == [
      "unit=7 boot=1 seq=1 message=1 disputed: <>",
      "unit=8 boot=2 seq=1 message=1 disputed: <>",
      "OK 3",
    ]
  })
}

test "a watch that's behind misses nothing, and stops decoding a boot that's disputed meanwhile" {
  with_server(() => {
    expect upload("aa", ["Old ".repeat(100)]) == "OK stored aa"
    expect watch("slow") == ["watching"]
    transmit(packet(7, 1, 0, [0xaa], repeated(1500, record(1))))
    transmit(packet(7, 1, 1500, [0xbb], record(1)))
    lines = ask("", "slow")
    expect lines[999].contains("seq=999 message=1 ok: Old")
    expect lines[1000..] == ["disputed unit=7 boot=1"] + ask("READ from=1000")[..501] + ["OK 1501"]
  })
}

test "what comes while a watch is still listing is shown afterward, once and in order" {
  with_server(() => {
    transmit(packet(7, 1, 0, [0xaa], record(1)))
    transmit(packet(8, 1, 0, [], repeated(3000, record(1))))
    transmit(packet(9, 1, 0, [0xaa], record(1)))
    listed = ask("TIMELINE")[..3002]

    // The server has to wait for this reader, long before unit 9's record.
    first_part = write_bytes("slow", "WATCH since=1h\n", 0s).bytes().utf8_lossy()
    expect upload("aa", ["Door open"]) == "OK stored aa"
    transmit(packet(7, 1, 1, [], record(1)))
    expect without_times(first_part + send("slow", "\n"))
      == listed + [
        "watching",
        "unit=7 boot=1 seq=0 message=1 ok: Door open",
        "unit=9 boot=3 seq=0 message=1 ok: Door open",
        "unit=7 boot=1 seq=1 message=1 ok: Door open",
        "OK 3005",
      ]
  })
}

test "engineers watch units through a late dictionary, a dispute, a new build and a shutdown" {
  with_server(() => {
    moment = run_three_units()
    expect watch("w", "unit=8,9 since={moment}")
      == [velocity_line(8, 1, 140), velocity_line(9, 0, 150), "watching"]
    for _ in 0..2 { transmit(velocity(8, 2, 10)) }
    expect news("w") == [velocity_line(8, 2, 10)]
    expect ask("", "w") == ["OK 3"] and ask("BOOTS", "w").last() == "OK 3"

    expect watch("A", "unit=10") == ["watching"]
    expect watch("B", "build=c3 WHERE rpm > 5000") == ["watching"]
    expect watch("C", "build=c3 WHERE rmp > 5000") == ["watching"]
    transmit(packet(10, 1, 0, [], record(1, [0xe8, 0x03])))
    transmit(packet(10, 1, 1, [], record(1, [0x70, 0x17])))
    held = listen("A")
    expect without_times(held) == [
      "unit=10 boot=4 seq=0 message=1 unannounced: <e803>",
      "unit=10 boot=4 seq=1 message=1 unannounced: <7017>",
    ]
    transmit(packet(10, 1, 2, [0xc3], []))
    expect ["A", "B", "C"].all(name => listen(name) == "")

    expect upload("c3", [`{rpm:u16} rpm`]) == "OK stored c3"
    expect listen("A") == held
      .replace("unannounced: <e803>", "ok: 1000 rpm")
      .replace("unannounced: <7017>", "ok: 6000 rpm")
    expect news("B") == ["unit=10 boot=4 seq=1 message=1 ok: 6000 rpm"]
    expect ask("", "B") == ["OK 1 undecoded=0"]
    expect ask("", "C") == ["ERR condition 1 the name rmp is unknown"]

    transmit(packet(10, 1, 1, [], record(1, [0xb8, 0x0b])))
    expect news("A")
      == ["disputed unit=10 boot=4", "unit=10 boot=4 seq=1 message=1 disputed: <b80b>"]
    expect ask("", "A") == ["OK 5"]

    expect watch("w", "WHERE spede > 100") == [
      "ERR condition 1 the name spede is unknown, but 1 boot has no dictionary to check against",
    ]
    expect ask("READ unit=7 WHERE rpm > 0", "w") == ["ERR condition 1 the name rpm is unknown"]
    expect watch("w", "unit=7 WHERE rpm > 0") == ["watching"]
    transmit(packet(7, 2, 0, [0xc3], record(1, [0xe8, 0x03])))
    expect news("w") == ["unit=7 boot=5 seq=0 message=1 ok: 1000 rpm"]
    since = checkpoint()
    send_sigterm()
    expect since.exit_codes() == [0] and checkpoint().at - since.at < 500
  })
}

// ## Filters

test "a watch's filter has to fit some uploaded dictionary, whatever its boots have run" {
  with_server(() => {
    expect upload("aa", [`{speed:u8}`]) == "OK stored aa"
    expect upload("bb", ["Ready", `{rpm:u8}`]) == "OK stored bb"
    transmit(packet(7, 1, 0, [0xaa], record(1, [5])))
    transmit(packet(8, 1, 0, [], []))
    for selectors in ["", "unit=7", "boot=1", "build=bb", "message=2", "build=cc", "message=9"] {
      expect ask("WATCH {selectors} WHERE rpm > 0\n") == ["watching", "OK 0 undecoded=0"]
    }

    unknown = "ERR condition 1 the name rpm is unknown"
    for selectors in ["build=aa", "message=1 unit=7", "message=1 boot=1 since=1h"] {
      expect watch("engineer", "{selectors} WHERE rpm > 0") == [unknown]
    }

    expect watch("engineer", "message=1 WHERE rpm > 0")
      == ["{unknown}, but 1 boot has no dictionary to check against"]
  })
}

test "a watch's filter is checked again at the end, unless it has shown a record" {
  with_server(() => {
    expect watch("equal", "WHERE x = prak") == ["watching"]
    expect watch("unequal", "WHERE x != prak") == ["watching"]
    transmit(packet(7, 1, 0, [0xaa], record(1, [0])))
    expect upload("aa", [`{x:gear}`]) == "OK stored aa"
    expect ask("", "equal") == ["ERR condition 1 the value doesn't suit x"]
    expect ask("WANTED", "equal") == ["OK 0"]
    expect ask("", "unequal") == ["unit=7 boot=1 seq=0 message=1 ok: park", "OK 1 undecoded=0"]
  })
}

test "a watch's undecoded counts its own records that are raw at its end" {
  with_server(() => {
    expect upload("aa", [`{x:u8}`]) == "OK stored aa"
    transmit(packet(7, 1, 0, [0xaa], record(1)))
    expect watch("any", "WHERE x > 9") == ["watching"]
    expect watch("own", "build=aa WHERE x > 9") == ["watching"]
    transmit(packet(7, 1, 1, [], concat([record(1, [5]), record(1), [1]])))
    for number in [8, 9, 10] { transmit(packet(u32(number), 1, 0, [], record(1, [5]))) }
    for number in [8, 9] { transmit(packet(u32(number), 1, 1, [0xaa], [])) }
    transmit(packet(9, 1, 1, [0xbb], []))
    expect ask("", "any") == ["OK 0 undecoded=4"] and ask("", "own") == ["OK 0 undecoded=2"]
  })
}
