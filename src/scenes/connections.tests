// When a connection is closed, and when it isn't.
import random
import server/scenarios { checkpoint, send_sigterm, wait, write_bytes, write_bytes_until }
import ../firmware
import ../unit { packet, record, repeated }
import ./steps { ask, listen, transmit, upload, watch, with_server }

with scenarios

// ## Bad requests

test "a request's line may have 4,096 bytes, and no more" {
  with_server(() => {
    expect ask("READ".pad_end(4096)) == ["OK 0"]
    reply = write_bytes("engineer", "READ".pad_end(4097) + "\nSTATUS\n", 1s)
    expect reply.bytes() == "ERR request that's too long\n" and reply.is_closed()
  })
}

test "after a line that isn't a command, or a bad size, nothing more is run" {
  with_server(() => {
    (line, why) = each(
      ("HELLO", "that isn't a command"),
      ("UPLOAD 16777217", "UPLOAD takes a size of at most 16777216 bytes"),
      ("UPLOAD", "UPLOAD takes a size of at most 16777216 bytes"),
    )
    reply = write_bytes("stranger", "{line}\nUPLOAD 0\n", 1s)
    expect reply.bytes() == "ERR request {why}\n" and reply.is_closed()
  })
}

// ## Idle clients and slow readers

test "a quiet watch stays open, but its connection can go idle once it has ended" {
  with_server(() => {
    expect watch("watch") == ["watching"]
    wait(2h)
    transmit(packet(7, 1, 0, [], record(1)))
    expect ask("", "watch") == ["unit=7 boot=1 seq=0 message=1 unannounced: <>", "OK 1"]
    wait(31m)
    expect write_bytes("watch", [], 1s).is_closed()
  })
}

test "a watch or a reply is closed once it has gone unread for 30 minutes, and not before" {
  with_server(() => {
    transmit(packet(7, 1, 0, [], repeated(3000, record(1))))
    (request, ending) = each(("WATCH since=1d\n", "\nwatching\n"), ("READ\n", "\nOK 3000\n"))
    for name in ["late", "too late"] { _ = write_bytes(name, request, 0s) }
    wait(29m)
    whole = listen("late")
    expect whole.ends_with(ending) and whole.lines().size == 3001
    wait(2m)
    expect write_bytes_until("too late", [], 5s, _ => false).is_closed()
  })
}

type Pause = Int where 0 <= it <= 30 * 60 - 5  // In seconds. The steps around one take a few more.
type Pauses = List<Pause> where 1 <= it.size <= 3

test "any request's client gets every line, through any pauses of under 30 minutes" (
  pauses: Pauses,
  seed: u64,
) {
  set_time_limit(120s)
  with_server(() => {
    var rng = random.new(seed), watched = ""
    expect upload("aa", [".".repeat(4000)]) == "OK stored aa"
    expect watch("watch") == ["watching"]
    for boot, seconds in pauses {
      // The server has to wait for a client to read more than 16 of these.
      transmit(packet(7, u64(boot), 0, [0xaa], repeated(1 + rng.below(50), record(1))))
      request =
        firmware.pick<Text>(edit rng, ["READ", "TIMELINE last=40", "WATCH since=1d\n", "BOOTS"])
      expected = listen("quick{boot}", "{request}\n")
      _ = write_bytes("slow{boot}", "{request}\n", 0s)
      wait(Duration.from_seconds(seconds), jumps: 10)
      expect listen("slow{boot}") == expected
      watched.add(listen("watch"))
    }

    expect watched + listen("watch", "\n") == listen("engineer", "TIMELINE\n")
  })
}

// ## Shutdowns

test "a shutdown waits only a few seconds for a reply that goes unread" {
  with_server(() => {
    transmit(packet(7, 1, 0, [], repeated(each(10, 3000), record(1))))
    _ = write_bytes("slow", "READ\n", 0s)
    wait(10s)
    since = checkpoint()
    send_sigterm()
    expect since.exit_codes() == [0] and checkpoint().at - since.at <= 4000
  })
}

test "a shutdown doesn't wait for a watch, whether it's quiet or unread" {
  with_server(() => {
    expect watch("watch") == ["watching"]
    transmit(packet(7, 1, 0, [], repeated(each(0, 10, 3000), record(1))))
    since = checkpoint()
    send_sigterm()
    expect since.exit_codes() == [0] and checkpoint().at - since.at < 500
  })
}
