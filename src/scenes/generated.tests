// Generated events, in any order. Most are checked against a plain model.
import random
import server/scenarios { kill, power_loss, send_sigterm, set_disk_fault, start }
import ../bench
import ../firmware
import ../unit { packet, record, repeated }
import ./steps {
  ask, listen, news, send, total, transmit, upload, upload_request, watch, with_server,
}

with scenarios

// ## Short histories

// Few units, builds and numbers, so that events often overlap, repeat and contradict each other.
type Choice = Int where 0 <= it <= 1
type Slot = Int where 0 <= it <= 3

data Sent { unit: Choice, nonce: Choice, sequence: Slot, build: Choice?, size: Slot }
type History = List<Sent> where it.size <= 8

fn Sent.bytes(self) -> List<u8> {
  build: List<u8> = if @build is some(choice) { [u8(0xa0 + choice)] } else { [] }
  packet(u32(@unit), u64(@nonce), u32(@sequence), build, record(1, List.filled(@size, u8(1))))
}

fn Sent.has_same_boot(self, other: Sent) -> Bool { @unit == other.unit and @nonce == other.nonce }

// What README.md says that a record is shown as, once both dictionaries are in.
fn expected_body(history: [Sent], sent: Sent) -> Text {
  own = history.filter(other => other.has_same_boot(sent))
  builds = Set.of(own.filter_map(other => other.build)).keys()
  clashes = own.any(a => own.any(b => a.sequence == b.sequence and a.size != b.size))
  raw = "<{"01".repeat(sent.size)}>"
  if builds.size > 1 or clashes { return "disputed: {raw}" }
  match (builds.first(), sent.size) {
    (none, _) => "unannounced: {raw}"
    (some(0), 1) => "ok: Old 1"
    (some(1), 2) => "ok: New 257"
    else => "misfit: {raw}"
  }
}

fn expected_listing(history: [Sent]) -> List<Text> {
  var lines = List<Text>(), boots = List<Sent>()
  for sent in history {
    if not boots.any(seen => seen.has_same_boot(sent)) { boots.push(sent) }
  }

  for index, first in boots {
    for sent in history.filter(it => it.has_same_boot(first)).sorted_by(it => it.sequence) {
      _ = lines.push_unique(
        "unit={sent.unit} boot={index + 1} seq={sent.sequence} message=1 {expected_body(history, sent)}"
      )
    }
  }

  lines + ["OK {lines.size}"]
}

test "the text depends only on what was sent, and not on when the dictionaries came" (
  history: History,
  old_at: u8,
  new_at: u8,
) {
  set_time_limit(120s)
  with_server(() => {
    for step in 0..=history.size {
      if step == old_at % (history.size + 1) {
        expect upload("a0", [`Old {x:u8}`]) == "OK stored a0"
      }

      if step == new_at % (history.size + 1) {
        expect upload("a1", [`New {x:u16}`]) == "OK stored a1"
      }

      if history.get(step) is some(sent) { transmit(sent.bytes()) }
      _ = ask("READ")  // Reading early mustn't fix anything's text.
    }

    expect ask("READ") == expected_listing(history)
  })
}

// ## Whole days on the benches

fn carry_out(event: bench.Event) {
  match event {
    :send(sent) => transmit(sent.bytes())
    :upload(build) => {
      expect send(build.name(), upload_request(build.dictionary())) == "OK stored {build.name()}"
    }
    :restart(ending) => {
      match ending {
        :crash => kill()
        :power_cut => power_loss()
        :shutdown => send_sigterm()
      }

      start([])
    }
  }
}

test "through late uploads, damage and restarts, every listing agrees with a plain model" (
  seed: u64,
) {
  set_time_limit(120s)
  with_server(() => {
    var rng = random.new(seed), model = bench.new_model()
    for step, event in bench.make_events(edit rng) {
      engineer = "engineer{step}"  // A restart ends the earlier connections.
      carry_out(event)
      model.note(event)
      expect ask("READ", engineer) == model.read()
      expect ask("READ since=1d", engineer) == model.read()
      expect ask("TIMELINE", engineer) == model.read(:by_time)
      expect ask("READ show=text", engineer) == bench.just_the_text(model.read())

      match rng.below(4) {
        0 => { expect ask("BOOTS", engineer) == model.list_boots() }
        1 => {
          expect ask("UNDECODED", engineer) == model.undecoded()
          expect ask("UNDECODED show=text", engineer) == bench.just_the_text(model.undecoded())
        }
        else => for filter in bench.make_filters(edit rng) {
          for order in [:by_boot, bench.make_order(edit rng)] {
            expected = model.filtered(filter, order)
            expect ask(filter.request(order), engineer) == expected
            expect ask(filter.request(order, "show=text"), engineer)
              == bench.just_the_text(expected)
          }
        }
      }
    }
  })
}

test "through late uploads, damage and restarts, watches agree with a plain model" (seed: u64) {
  set_time_limit(120s)
  with_server(() => {
    var rng = random.new(seed), model = bench.new_model(), open = Map<Text, bench.Watch>()
    for step, event in bench.make_events(edit rng) + [:restart(:shutdown)] {
      if step == 0 or rng.below(3) == 0 {
        var begun = model.make_watch(edit rng)
        reply = watch("watch{step}", begun.words())
        expect reply == begun.begin(model)
        expect watch("watch{step} text", "show=text {begun.words()}") == bench.just_the_text(reply)
        if reply.last() == "watching" { open["watch{step}"] = begun }
      }

      if event is :restart(_) {
        for name, ended in replace(edit open, Map()) {
          expect ask("", name) == [ended.last_line(model)]
          expect ask("", "{name} text") == [ended.last_line(model)]
        }
      }

      carry_out(event)
      model.note(event)
      for name, edit each_watch in open {
        expected = each_watch.news(model)
        expect news(name) == expected and news("{name} text") == bench.just_the_text(expected)
      }
    }
  })
}

test "two boots with one build and one log have the same text, however their datagrams came" (
  seed: u64,
) {
  set_time_limit(120s)
  with_server(() => {
    var rng = random.new(seed)
    build = firmware.make(edit rng, 0xa0)
    log = List.filled_by(5, _ => build.make_record(edit rng))

    // Unit 7 sends its log at once. Unit 8 sends each record twice, and announces its build apart.
    whole = bench.Sent { unit: 7, nonce: 1, first: 0, build, records: log }
    var events: List<bench.Event> = [
      :upload(build),
      :send(whole),
      :send(bench.Sent { ..whole, unit: 8, records: [] }),
    ]
    for first, one in log {
      alone = bench.Sent { unit: 8, nonce: 1, first, build: none, records: [one] }
      for _ in 0..2 { events.push(:send(alone)) }
    }

    rng.shuffle(edit events)
    for event in events { carry_out(event) }
    text = send("engineer", "READ unit=7 show=text\n")
    expect text.ends_with("\nOK 5") and send("engineer", "READ unit=8 show=text\n") == text
  })
}

test "on a slow or full disk, once nothing is unsaved, listings have every datagram" (seed: u64) {
  set_time_limit(120s)
  with_server(() => {
    var rng = random.new(seed), model = bench.new_model()
    for event in bench.make_events(edit rng).filter(it => it is not :restart(_)) {
      fault = firmware.pick<scenarios.DiskFault>(edit rng, [:slow(1s), :full])
      if event is :send(_) { set_disk_fault(fault, optional: true) }
      carry_out(event)
      model.note(event)
      if total(ask("STATUS"), "unsaved") == 0 {
        expect ask("READ") == model.read() and ask("BOOTS") == model.list_boots()
      }

      set_disk_fault(:ok)
      expect scenarios.becomes_true(10s, () => total(ask("STATUS"), "unsaved") == 0)
      expect ask("READ") == model.read() and ask("BOOTS") == model.list_boots()
    }
  })
}

// The time, the boot and the sequence number, which tell a record from any other.
fn identity(line: Str) -> Text { copy line.cut_text(" message=").0 }

test "however far behind it gets, a watch misses no record and shows none twice as text" (
  seed: u64,
) {
  set_time_limit(120s)
  with_server(() => {
    var rng = random.new(seed)
    words = firmware.pick<Text>(edit rng, ["", "since=1d", "unit=0,9", "WHERE x0 > 0"])
    expect upload("ff", [`{x0:u8}` + ".".repeat(4000)]) == "OK stored ff"
    expect watch("slow", words) == ["watching"]

    var shown = ""
    for step, event in bench.make_events(edit rng).filter(it => it is not :restart(_)) {
      carry_out(event)
      match rng.below(8) {
        // The server has to wait until these are read.
        0 => transmit(packet(9, u64(step), 0, [0xff], repeated(30, record(1, [1]))))
        1 => shown.add(listen("slow"))
        else => {}
      }
    }

    lines = (shown + send("slow", "\n")).lines().map(it => copy it)
    expect lines.last()?.words().get(1) == "{lines.count(it => it.contains(" seq="))}"
    expect lines
      .filter(it => it.contains(" ok: "))
      .group_by(identity)
      .all((_, all) => all.size == 1)
    by_record = lines.group_by(identity)
    for line in send("engineer", "READ {words}\n").lines().filter(it => it.contains(" seq=")) {
      own = by_record.get(identity(line)) else panic("the watch missed {line}")
      is_held =
        ["unannounced", "no_dictionary", "disputed"].any(mark => line.contains(" {mark}: <"))
      expect own.size <= 2 and (is_held or own.last() == line)
    }
  })
}
