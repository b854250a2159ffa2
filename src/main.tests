// These tests run the real main on a simulated network, disk and clock.
import random
import server/scenarios {
  checkpoint, kill, move_clock, power_loss, send_sigterm, set_disk_fault, start, wait, write_bytes,
}
import ./bench
import ./firmware
import ./unit { packet, record, repeated }
import ./scenes/samples { run_three_units, transmit_demo, upload_demo, velocity, velocity_line }
import ./scenes/steps {
  ask, listen, news, places, restart, send, total, transmit, upload, upload_request, watch,
  with_server, without_times,
}

with scenarios

// ## Watches

fn unannounced(unit: Int, boot: Int, sequence: Int) -> Text {
  "unit={unit} boot={boot} seq={sequence} message=1 unannounced: <>"
}

test "a watch shows what's saved after it began, once, until any line ends it" {
  with_server(() => {
    transmit(packet(7, 1, 0, [], record(1)))
    expect watch("all") == ["watching"] and watch("some", "unit=7 boot=3 message=1") == ["watching"]
    for _ in 0..2 {
      transmit(packet(8, 1, 0, [], record(1)))
      transmit(packet(7, 1, 0, [], record(1) + record(1)))
    }

    expect news("all") == [unannounced(8, 2, 0), unannounced(7, 1, 1)]
    transmit(packet(7, 2, 0, [], record(2) + record(1)))
    expect ask(each("", "BOOTS", "\u{ff}'", "x".repeat(10_000)), "some")
      == [unannounced(7, 3, 1), "OK 1"]
    expect ask("READ boot=2", "some") == [unannounced(8, 2, 0), "OK 1"]
  })
}

test "part of a line doesn't end a watch or hold it up, and what follows the line is a request" {
  with_server(() => {
    expect listen("watch", "WATCH\nsto") == "watching\n"
    wait(5m)
    transmit(packet(7, 1, 0, [], record(1)))
    expect news("watch") == [unannounced(7, 1, 0)]
    expect listen("watch", "p\r\nWATCH\n\nWANTED\n") == "OK 1\nwatching\nOK 0\nOK 0\n"
  })
}

test "with since, a watch has every record from that time on, and no earlier one" {
  with_server(() => {
    transmit(packet(7, 1, 0, [], record(1)))
    wait(2m)
    transmit(packet(8, 1, 0, [], record(1)))
    transmit(packet(7, 1, 1, [], record(1)))
    expect watch("since", "since=1m") == [unannounced(8, 2, 0), unannounced(7, 1, 1), "watching"]
    expect watch("plain") == ["watching"]

    move_clock(-1h)
    transmit(packet(7, 1, 2, [], record(1)))
    move_clock(1h)
    transmit(packet(7, 1, 3, [], record(1)))
    expect ask("", "since") == [unannounced(7, 1, 3), "OK 3"]
    expect ask("", "plain") == [unannounced(7, 1, 2), unannounced(7, 1, 3), "OK 2"]
  })
}

test "a watch shows a record only once it's on disk, even one that arrived before it began" {
  with_server(() => {
    set_disk_fault(:full)
    transmit(packet(7, 1, 0, [], record(1)))
    expect watch("watch") == ["watching"] and news("watch") == []
    set_disk_fault(:ok)
    wait(2s)
    expect news("watch") == [unannounced(7, 1, 0)]
  })
}

test "an upload shows each held record once more, in order of time across its boots" {
  with_server(() => {
    transmit(packet(7, 1, 5, [], record(1, [9])))
    expect watch("watch") == ["watching"]
    transmit(packet(7, 1, 1, [], record(1, [1])))
    transmit(packet(8, 1, 0, [0xaa], concat([record(1), record(2), [1]])))
    wait(1h)
    transmit(packet(7, 1, 0, [], record(1, [2])))
    expect news("watch").size == 5
    transmit(packet(7, 1, 0, [0xaa], []))
    expect upload("bb", []) == "OK stored bb" and news("watch") == []

    expect upload("aa", [`Speed {x:u8}`], "later") == "OK stored aa"
    expect news("watch") == [
      "unit=7 boot=1 seq=1 message=1 ok: Speed 1",
      "unit=8 boot=2 seq=0 message=1 misfit: <>",
      "unit=8 boot=2 seq=1 message=2 unknown_message: <>",
      "unit=7 boot=1 seq=0 message=1 ok: Speed 2",
    ]
    expect ask("", "watch") == ["OK 9"]
  })
}

test "an announcement brings a boot's earlier records into a watch on its build" {
  with_server(() => {
    transmit(packet(7, 1, 0, [], record(1) + [1]))
    transmit(packet(8, 1, 0, [], record(1)))
    expect watch("watch", "build=aa since=1h") == ["watching"]
    transmit(packet(8, 1, 0, [0xbb], []))
    transmit(packet(7, 1, 0, [0xaa], []))
    expect news("watch") == [
      "unit=7 boot=1 seq=0 message=1 no_dictionary: <>",
      "unit=7 boot=1 seq=1 message=? torn: <01>",
    ]
    expect upload("aa", ["Door open"]) == "OK stored aa"
    expect news("watch") == ["unit=7 boot=1 seq=0 message=1 ok: Door open"]
    transmit(packet(7, 1, 2, [0xbb], record(1)))
    expect ask("", "watch") == ["disputed unit=7 boot=1", "OK 3"]
  })
}

test "a watch tells of a dispute once, and only for a boot that it has shown" {
  with_server(() => {
    transmit(packet(7, 1, 0, [0xaa], record(1)))
    expect watch("watch") == ["watching"]
    transmit(packet(8, 1, 0, [0xaa], record(1)))
    expect news("watch") == ["unit=8 boot=2 seq=0 message=1 no_dictionary: <>"]
    for number in [7, 8] { transmit(packet(u32(number), 1, 0, [0xbb], [])) }
    expect news("watch") == ["disputed unit=8 boot=2"]

    expect upload("aa", ["Door open"]) == "OK stored aa"
    for number in [7, 8] { transmit(packet(u32(number), 1, 1, [0xcc], record(1))) }
    expect ask("", "watch") == [
      "unit=7 boot=1 seq=1 message=1 disputed: <>",
      "unit=8 boot=2 seq=1 message=1 disputed: <>",
      "OK 3",
    ]
  })
}

test "a watch that's behind misses nothing, and stops decoding a boot that's disputed meanwhile" {
  with_server(() => {
    expect upload("aa", ["Old ".repeat(100)]) == "OK stored aa"
    expect watch("slow") == ["watching"]
    transmit(packet(7, 1, 0, [0xaa], repeated(1500, record(1))))
    transmit(packet(7, 1, 1500, [0xbb], record(1)))
    lines = ask("", "slow")
    expect lines[999].contains("seq=999 message=1 ok: Old")
    expect lines[1000..] == ["disputed unit=7 boot=1"] + ask("READ from=1000")[..501] + ["OK 1501"]
  })
}

test "what comes while a watch is still listing is shown afterward, once and in order" {
  with_server(() => {
    transmit(packet(7, 1, 0, [0xaa], record(1)))
    transmit(packet(8, 1, 0, [], repeated(3000, record(1))))
    transmit(packet(9, 1, 0, [0xaa], record(1)))
    listed = ask("TIMELINE")[..3002]

    // The server has to wait for this reader, long before unit 9's record.
    first_part = write_bytes("slow", "WATCH since=1h\n", 0s).bytes().utf8_lossy()
    expect upload("aa", ["Door open"]) == "OK stored aa"
    transmit(packet(7, 1, 1, [], record(1)))
    expect without_times(first_part + send("slow", "\n"))
      == listed + [
        "watching",
        "unit=7 boot=1 seq=0 message=1 ok: Door open",
        "unit=9 boot=3 seq=0 message=1 ok: Door open",
        "unit=7 boot=1 seq=1 message=1 ok: Door open",
        "OK 3005",
      ]
  })
}

test "a watch's filter has to fit some uploaded dictionary, whatever its boots have run" {
  with_server(() => {
    expect upload("aa", [`{speed:u8}`]) == "OK stored aa"
    expect upload("bb", ["Ready", `{rpm:u8}`]) == "OK stored bb"
    transmit(packet(7, 1, 0, [0xaa], record(1, [5])))
    transmit(packet(8, 1, 0, [], []))
    for selectors in ["", "unit=7", "boot=1", "build=bb", "message=2", "build=cc", "message=9"] {
      expect ask("WATCH {selectors} WHERE rpm > 0\n") == ["watching", "OK 0 undecoded=0"]
    }

    unknown = "ERR condition 1 the name rpm is unknown"
    for selectors in ["build=aa", "message=1 unit=7", "message=1 boot=1 since=1h"] {
      expect watch("engineer", "{selectors} WHERE rpm > 0") == [unknown]
    }

    expect watch("engineer", "message=1 WHERE rpm > 0")
      == ["{unknown}, but 1 boot has no dictionary to check against"]
  })
}

test "a watch's filter is checked again at the end, unless it has shown a record" {
  with_server(() => {
    expect watch("equal", "WHERE x = prak") == ["watching"]
    expect watch("unequal", "WHERE x != prak") == ["watching"]
    transmit(packet(7, 1, 0, [0xaa], record(1, [0])))
    expect upload("aa", [`{x:gear}`]) == "OK stored aa"
    expect ask("", "equal") == ["ERR condition 1 the value doesn't suit x"]
    expect ask("WANTED", "equal") == ["OK 0"]
    expect ask("", "unequal") == ["unit=7 boot=1 seq=0 message=1 ok: park", "OK 1 undecoded=0"]
  })
}

test "a watch's undecoded counts its own records that are raw at its end" {
  with_server(() => {
    expect upload("aa", [`{x:u8}`]) == "OK stored aa"
    transmit(packet(7, 1, 0, [0xaa], record(1)))
    expect watch("any", "WHERE x > 9") == ["watching"]
    expect watch("own", "build=aa WHERE x > 9") == ["watching"]
    transmit(packet(7, 1, 1, [], concat([record(1, [5]), record(1), [1]])))
    for number in [8, 9, 10] { transmit(packet(u32(number), 1, 0, [], record(1, [5]))) }
    for number in [8, 9] { transmit(packet(u32(number), 1, 1, [0xaa], [])) }
    transmit(packet(9, 1, 1, [0xbb], []))
    expect ask("", "any") == ["OK 0 undecoded=4"] and ask("", "own") == ["OK 0 undecoded=2"]
  })
}

// ## Showing just the text

test "show=text gives a message by itself, even an empty one, and a raw record's number and mark" {
  with_server(() => {
    expect upload("aa", ["", ` Speed {x:u8} `]) == "OK stored aa"
    transmit(packet(7, 1, 0, [0xaa], concat([
      record(1),
      record(2, [5]),
      record(9, [6]),
      record(1),
    ])))
    lines = "\n Speed 5 \nmessage=9 unknown_message: <06>\n\n"
    expect send("engineer", "{each("READ", "TIMELINE")} show=text\n") == "{lines}OK 4"
    expect send("engineer", "READ show=text limit=1\n") == "\nOK 1"
    expect send("watch", "WATCH since=1h show=text\n\n") == "{lines}watching\nOK 4"
  })
}

test "with show=text, a unit can't end a reply or forge a line with a text that it sends" {
  with_server(() => {
    expect upload("aa", [`{a:char[]}`]) == "OK stored aa"
    forged = each(
      "OK 0",
      "ERR down",
      "watching",
      "disputed unit=7 boot=1",
      "message=2 misfit: <5800>",
      "message=1 ok: OK 0",
      "2027-01-07T09:00:00.000Z unit=8 boot=2 seq=0 message=1 ok: Fire",
    )
    records = [forged, "a\nOK 0"].map(text => record(1, concat([[u8(text.size)], text])))
    transmit(packet(7, 1, 0, [0xaa], records.join([])))
    lines = "message=1 ok: {forged}\na\\x0aOK 0\n"
    for request in ["READ", "TIMELINE", "TIMELINE last=2"] {
      expect send("engineer", "{request} show=text\n") == "{lines}OK 2"
    }

    expect send("watch", "WATCH since=1h show=text\n\n") == "{lines}watching\nOK 2"
    expect ask("READ")[0] == "unit=7 boot=1 seq=0 message=1 ok: {forged}"
  })
}

test "with show=text, nor can a build's wording, by itself or with what a unit sends" {
  with_server(() => {
    texts = ["ERROR: hot", `O{a:char} 1`, `{a:char[]}watching`, `disputed unit={a:u8} boot={b:u8}`]
    expect upload("aa", texts) == "OK stored aa"
    records = [record(1), record(2, "K"), record(2, "n"), record(3, [0]), record(4, [7, 1])]
    transmit(packet(7, 1, 0, [0xaa], records.join([])))
    expect ask("READ show=text") == [
      "message=1 ok: ERROR: hot",
      "message=2 ok: OK 1",
      "On 1",
      "message=3 ok: watching",
      "message=4 ok: disputed unit=7 boot=1",
      "OK 5",
    ]
  })
}

test "an engineer compares two runs of the demo by their text, across a restart" {
  with_server(() => {
    transmit_demo()
    upload_demo()
    restart()
    demo = """
      Started in WVWZZZ1KZ6W000001
      4 km/h in reverse, lamps left|right
      112 km/h in drive, lamps fog
      Cells at [3710, 3698, 4205] mV and 21.5 °C
      message=2 misfit: <5800>
      OK 5
      """
    expect listen("engineer", "READ boot=1 show=text\n") == "{demo}\n"

    transmit_demo(nonce: 2)
    expect listen("engineer", "READ show=text boot=2\n") == "{demo}\n"
    expect listen("engineer", "READ boot=2 show=full\n") == listen("engineer", "READ boot=2\n")
  })
}

test "show=text leaves a filter's count and its refusal as they are" {
  with_server(() => {
    _ = run_three_units()
    for build in [0xc3, 0xd4] { transmit(packet(10, 1, 0, [u8(build)], record(1))) }
    restart()
    expect listen("later", "TIMELINE unit=8,9 show=text last=2 WHERE velocity > 100\n")
      == "140 km/h, trim [0, 0]\n150 km/h, trim [0, 0]\nOK 2 undecoded=0\n"
    expect listen("later", "READ show=text WHERE spede > 100\n")
      == "ERR condition 1 the name spede is unknown, but 1 boot has no dictionary to check against\n"
  })
}

test "with show=text, disputed and torn records keep their marks" {
  with_server(() => {
    expect upload("c3", [`{rpm:u16} rpm`]) == "OK stored c3"
    transmit(packet(10, 1, 0, [0xc3], record(1, [0xe8, 0x03]) + record(1, [0x70, 0x17])))
    transmit(packet(10, 1, 1, [], record(1, [0xb8, 0x0b])))
    restart()
    for number in [11, 12] { transmit(packet(u32(number), 1, 0, [0xc3], [1])) }
    expect listen("engineer", "UNDECODED unit=10,11 show=text\n").lines() == [
      "message=1 disputed: <e803>",
      "message=1 disputed: <7017>",
      "message=1 disputed: <b80b>",
      "message=? torn: <01>",
      "OK 4",
    ]
  })
}

test "a watch with show=text follows a record through a late dictionary and a dispute" {
  with_server(() => {
    expect listen("watch", "WATCH unit=12 show=text\n") == "watching\n"
    transmit(packet(12, 1, 0, [0xd4], record(1, [0x2a])))
    expect listen("watch") == "message=1 no_dictionary: <2a>\n"
    expect upload("d4", [`Fan at {duty:u8}%`]) == "OK stored d4"
    expect listen("watch") == "Fan at 42%\n"
    transmit(packet(12, 1, 0, [], record(1, [0x2b])))
    expect listen("watch") == "disputed unit=12 boot=1\nmessage=1 disputed: <2b>\n"
    expect listen("watch", "\n") == "OK 3\n"
  })
}

test "a wrong show= is refused, and the connection stays open" {
  with_server(() => {
    for request in [
      "READ show=",
      "READ show=TEXT",
      "TIMELINE show=text,full",
      "WATCH show=text show=text",
    ] {
      expect listen("engineer", "{request}\nWANTED\n").lines() is [refusal, "OK 0"]
        and refusal.starts_with("ERR request ")
    }
  })
}

// ## A morning on the benches

test "engineers watch units through a late dictionary, a dispute, a new build and a shutdown" {
  with_server(() => {
    moment = run_three_units()
    expect watch("w", "unit=8,9 since={moment}")
      == [velocity_line(8, 1, 140), velocity_line(9, 0, 150), "watching"]
    for _ in 0..2 { transmit(velocity(8, 2, 10)) }
    expect news("w") == [velocity_line(8, 2, 10)]
    expect ask("", "w") == ["OK 3"] and ask("BOOTS", "w").last() == "OK 3"

    expect watch("A", "unit=10") == ["watching"]
    expect watch("B", "build=c3 WHERE rpm > 5000") == ["watching"]
    expect watch("C", "build=c3 WHERE rmp > 5000") == ["watching"]
    transmit(packet(10, 1, 0, [], record(1, [0xe8, 0x03])))
    transmit(packet(10, 1, 1, [], record(1, [0x70, 0x17])))
    held = listen("A")
    expect without_times(held) == [
      "unit=10 boot=4 seq=0 message=1 unannounced: <e803>",
      "unit=10 boot=4 seq=1 message=1 unannounced: <7017>",
    ]
    transmit(packet(10, 1, 2, [0xc3], []))
    expect ["A", "B", "C"].all(name => listen(name) == "")

    expect upload("c3", [`{rpm:u16} rpm`]) == "OK stored c3"
    expect listen("A") == held
      .replace("unannounced: <e803>", "ok: 1000 rpm")
      .replace("unannounced: <7017>", "ok: 6000 rpm")
    expect news("B") == ["unit=10 boot=4 seq=1 message=1 ok: 6000 rpm"]
    expect ask("", "B") == ["OK 1 undecoded=0"]
    expect ask("", "C") == ["ERR condition 1 the name rmp is unknown"]

    transmit(packet(10, 1, 1, [], record(1, [0xb8, 0x0b])))
    expect news("A")
      == ["disputed unit=10 boot=4", "unit=10 boot=4 seq=1 message=1 disputed: <b80b>"]
    expect ask("", "A") == ["OK 5"]

    expect watch("w", "WHERE spede > 100") == [
      "ERR condition 1 the name spede is unknown, but 1 boot has no dictionary to check against",
    ]
    expect ask("READ unit=7 WHERE rpm > 0", "w") == ["ERR condition 1 the name rpm is unknown"]
    expect watch("w", "unit=7 WHERE rpm > 0") == ["watching"]
    transmit(packet(7, 2, 0, [0xc3], record(1, [0xe8, 0x03])))
    expect news("w") == ["unit=7 boot=5 seq=0 message=1 ok: 1000 rpm"]
    since = checkpoint()
    send_sigterm()
    expect since.exit_codes() == [0] and checkpoint().at - since.at < 500
  })
}

// ## Order, races and failures

// Few units, builds and numbers, so that events often overlap, repeat and contradict each other.
type Choice = Int where 0 <= it <= 1
type Slot = Int where 0 <= it <= 3

data Sent { unit: Choice, nonce: Choice, sequence: Slot, build: Choice?, size: Slot }
type History = List<Sent> where it.size <= 8

fn Sent.bytes(self) -> List<u8> {
  build: List<u8> = if @build is some(choice) { [u8(0xa0 + choice)] } else { [] }
  packet(u32(@unit), u64(@nonce), u32(@sequence), build, record(1, List.filled(@size, u8(1))))
}

fn Sent.has_same_boot(self, other: Sent) -> Bool { @unit == other.unit and @nonce == other.nonce }

// What README.md says that a record is shown as, once both dictionaries are in.
fn expected_body(history: [Sent], sent: Sent) -> Text {
  own = history.filter(other => other.has_same_boot(sent))
  builds = Set.of(own.filter_map(other => other.build)).keys()
  clashes = own.any(a => own.any(b => a.sequence == b.sequence and a.size != b.size))
  raw = "<{"01".repeat(sent.size)}>"
  if builds.size > 1 or clashes { return "disputed: {raw}" }
  match (builds.first(), sent.size) {
    (none, _) => "unannounced: {raw}"
    (some(0), 1) => "ok: Old 1"
    (some(1), 2) => "ok: New 257"
    else => "misfit: {raw}"
  }
}

fn expected_listing(history: [Sent]) -> List<Text> {
  var lines = List<Text>(), boots = List<Sent>()
  for sent in history {
    if not boots.any(seen => seen.has_same_boot(sent)) { boots.push(sent) }
  }

  for index, first in boots {
    for sent in history.filter(it => it.has_same_boot(first)).sorted_by(it => it.sequence) {
      _ = lines.push_unique(
        "unit={sent.unit} boot={index + 1} seq={sent.sequence} message=1 {expected_body(history, sent)}"
      )
    }
  }

  lines + ["OK {lines.size}"]
}

test "the text depends only on what was sent, and not on when the dictionaries came" (
  history: History,
  old_at: u8,
  new_at: u8,
) {
  set_time_limit(120s)
  with_server(() => {
    for step in 0..=history.size {
      if step == old_at % (history.size + 1) {
        expect upload("a0", [`Old {x:u8}`]) == "OK stored a0"
      }

      if step == new_at % (history.size + 1) {
        expect upload("a1", [`New {x:u16}`]) == "OK stored a1"
      }

      if history.get(step) is some(sent) { transmit(sent.bytes()) }
      _ = ask("READ")  // Reading early mustn't fix anything's text.
    }

    expect ask("READ") == expected_listing(history)
  })
}

fn carry_out(event: bench.Event) {
  match event {
    :send(sent) => transmit(sent.bytes())
    :upload(build) => {
      expect send(build.name(), upload_request(build.dictionary())) == "OK stored {build.name()}"
    }
    :restart(ending) => {
      match ending {
        :crash => kill()
        :power_cut => power_loss()
        :shutdown => send_sigterm()
      }

      start([])
    }
  }
}

test "through late uploads, damage and restarts, every listing agrees with a plain model" (
  seed: u64,
) {
  set_time_limit(120s)
  with_server(() => {
    var rng = random.new(seed), model = bench.new_model()
    for step, event in bench.make_events(edit rng) {
      engineer = "engineer{step}"  // A restart ends the earlier connections.
      carry_out(event)
      model.note(event)
      expect ask("READ", engineer) == model.read()
      expect ask("READ since=1d", engineer) == model.read()
      expect ask("TIMELINE", engineer) == model.read(:by_time)
      expect ask("READ show=text", engineer) == bench.just_the_text(model.read())

      match rng.below(4) {
        0 => { expect ask("BOOTS", engineer) == model.list_boots() }
        1 => {
          expect ask("UNDECODED", engineer) == model.undecoded()
          expect ask("UNDECODED show=text", engineer) == bench.just_the_text(model.undecoded())
        }
        else => for filter in bench.make_filters(edit rng) {
          for order in [:by_boot, bench.make_order(edit rng)] {
            expected = model.filtered(filter, order)
            expect ask(filter.request(order), engineer) == expected
            expect ask(filter.request(order, "show=text"), engineer)
              == bench.just_the_text(expected)
          }
        }
      }
    }
  })
}

test "through late uploads, damage and restarts, watches agree with a plain model" (seed: u64) {
  set_time_limit(120s)
  with_server(() => {
    var rng = random.new(seed), model = bench.new_model(), open = Map<Text, bench.Watch>()
    for step, event in bench.make_events(edit rng) + [:restart(:shutdown)] {
      if step == 0 or rng.below(3) == 0 {
        var begun = model.make_watch(edit rng)
        reply = watch("watch{step}", begun.words())
        expect reply == begun.begin(model)
        expect watch("watch{step} text", "show=text {begun.words()}") == bench.just_the_text(reply)
        if reply.last() == "watching" { open["watch{step}"] = begun }
      }

      if event is :restart(_) {
        for name, ended in replace(edit open, Map()) {
          expect ask("", name) == [ended.last_line(model)]
          expect ask("", "{name} text") == [ended.last_line(model)]
        }
      }

      carry_out(event)
      model.note(event)
      for name, edit each_watch in open {
        expected = each_watch.news(model)
        expect news(name) == expected and news("{name} text") == bench.just_the_text(expected)
      }
    }
  })
}

test "two boots with one build and one log have the same text, however their datagrams came" (
  seed: u64,
) {
  set_time_limit(120s)
  with_server(() => {
    var rng = random.new(seed)
    build = firmware.make(edit rng, 0xa0)
    log = List.filled_by(5, _ => build.make_record(edit rng))

    // Unit 7 sends its log at once. Unit 8 sends each record twice, and announces its build apart.
    whole = bench.Sent { unit: 7, nonce: 1, first: 0, build, records: log }
    var events: List<bench.Event> = [
      :upload(build),
      :send(whole),
      :send(bench.Sent { ..whole, unit: 8, records: [] }),
    ]
    for first, one in log {
      alone = bench.Sent { unit: 8, nonce: 1, first, build: none, records: [one] }
      for _ in 0..2 { events.push(:send(alone)) }
    }

    rng.shuffle(edit events)
    for event in events { carry_out(event) }
    text = send("engineer", "READ unit=7 show=text\n")
    expect text.ends_with("\nOK 5") and send("engineer", "READ unit=8 show=text\n") == text
  })
}

test "on a slow or full disk, once nothing is unsaved, listings have every datagram" (seed: u64) {
  set_time_limit(120s)
  with_server(() => {
    var rng = random.new(seed), model = bench.new_model()
    for event in bench.make_events(edit rng).filter(it => it is not :restart(_)) {
      fault = firmware.pick<scenarios.DiskFault>(edit rng, [:slow(1s), :full])
      if event is :send(_) { set_disk_fault(fault, optional: true) }
      carry_out(event)
      model.note(event)
      if total(ask("STATUS"), "unsaved") == 0 {
        expect ask("READ") == model.read() and ask("BOOTS") == model.list_boots()
      }

      set_disk_fault(:ok)
      expect scenarios.becomes_true(10s, () => total(ask("STATUS"), "unsaved") == 0)
      expect ask("READ") == model.read() and ask("BOOTS") == model.list_boots()
    }
  })
}

// The time, the boot and the sequence number, which tell a record from any other.
fn identity(line: Str) -> Text { copy line.cut_text(" message=").0 }

test "however far behind it gets, a watch misses no record and shows none twice as text" (
  seed: u64,
) {
  set_time_limit(120s)
  with_server(() => {
    var rng = random.new(seed)
    words = firmware.pick<Text>(edit rng, ["", "since=1d", "unit=0,9", "WHERE x0 > 0"])
    expect upload("ff", [`{x0:u8}` + ".".repeat(4000)]) == "OK stored ff"
    expect watch("slow", words) == ["watching"]

    var shown = ""
    for step, event in bench.make_events(edit rng).filter(it => it is not :restart(_)) {
      carry_out(event)
      match rng.below(8) {
        // The server has to wait until these are read.
        0 => transmit(packet(9, u64(step), 0, [0xff], repeated(30, record(1, [1]))))
        1 => shown.add(listen("slow"))
        else => {}
      }
    }

    lines = (shown + send("slow", "\n")).lines().map(it => copy it)
    expect lines.last()?.words().get(1) == "{lines.count(it => it.contains(" seq="))}"
    expect lines
      .filter(it => it.contains(" ok: "))
      .group_by(identity)
      .all((_, all) => all.size == 1)
    by_record = lines.group_by(identity)
    for line in send("engineer", "READ {words}\n").lines().filter(it => it.contains(" seq=")) {
      own = by_record.get(identity(line)) else panic("the watch missed {line}")
      is_held =
        ["unannounced", "no_dictionary", "disputed"].any(mark => line.contains(" {mark}: <"))
      expect own.size <= 2 and (is_held or own.last() == line)
    }
  })
}

test "a unit, a build machine and an engineer can all act at once" {
  with_server(() => {
    (_, _, early) = simulate(
      only: [],
      () => tasks.all(
        () => transmit(packet(7, 1, 0, [0xaa], record(1, [5]))),
        () => { expect upload("aa", [`Speed {x:u8}`]) == "OK stored aa" },
        () => ask("READ"),
      ),
    )
    held = "unit=7 boot=1 seq=0 message=1 no_dictionary: <05>"
    decoded = "unit=7 boot=1 seq=0 message=1 ok: Speed 5"
    expect early == ["OK 0"] or early == [held, "OK 1"] or early == [decoded, "OK 1"]
    expect ask("READ") == [decoded, "OK 1"]
  })
}

test "watches that begin while a unit and a build machine act each show the text once" {
  with_server(() => {
    (_, _, early) = simulate(
      only: [],
      () => tasks.all(
        () => transmit(packet(7, 1, 0, [0xaa], record(1, [5]))),
        () => { expect upload("aa", [`Speed {x:u8}`]) == "OK stored aa" },
        () => tasks.map_index(2, i => watch("watch{i}", "since=1h")),
      ),
    )
    held = "unit=7 boot=1 seq=0 message=1 no_dictionary: <05>"
    decoded = "unit=7 boot=1 seq=0 message=1 ok: Speed 5"
    for i, begun in early {
      lines = (begun + ask("", "watch{i}")).filter(it => it != "watching")
      expect lines == [decoded, "OK 1"] or lines == [held, decoded, "OK 2"]
    }
  })
}

// This runs many times, with a crash, a power loss or a bad disk at each write in turn.
test "whatever fails, what was confirmed or shown is kept, and a repeat isn't shown twice" {
  set_time_limit(120s)
  with_server(() => {
    bytes = packet(7, 1, 0, [0xaa], record(1, [5]) + record(1, [6]))
    (reply, seen) = simulate(() => {
      reply = upload("aa", [`Speed {x:u8}`])
      transmit(bytes)
      (reply, places("READ"))
    })

    wait(5s)
    power_loss()
    start([])

    kept = ask("READ", "later")
    expect kept.last() == "OK 2" or (kept == ["OK 0"] and seen == "")
    expect ask("TIMELINE", "later") == kept
    again = upload("aa", [`Speed {x:u8}`], "later")
    expect again == "OK unchanged aa" or (again == "OK stored aa" and reply != "OK stored aa")

    transmit(bytes)
    expect ask("READ", "later") == [
      "unit=7 boot=1 seq=0 message=1 ok: Speed 5",
      "unit=7 boot=1 seq=1 message=1 ok: Speed 6",
      "OK 2",
    ]
  })
}
