// These run many times, with the server's tasks in other orders, or with a fault at each write.
import tasks
import server/scenarios { power_loss, start, wait }
import ../unit { packet, record }
import ./steps { ask, places, transmit, upload, watch, with_server }

with scenarios

test "a unit, a build machine and an engineer can all act at once" {
  with_server(() => {
    (_, _, early) = simulate(
      only: [],
      () => tasks.all(
        () => transmit(packet(7, 1, 0, [0xaa], record(1, [5]))),
        () => { expect upload("aa", [`Speed {x:u8}`]) == "OK stored aa" },
        () => ask("READ"),
      ),
    )
    held = "unit=7 boot=1 seq=0 message=1 no_dictionary: <05>"
    decoded = "unit=7 boot=1 seq=0 message=1 ok: Speed 5"
    expect early == ["OK 0"] or early == [held, "OK 1"] or early == [decoded, "OK 1"]
    expect ask("READ") == [decoded, "OK 1"]
  })
}

test "watches that begin while a unit and a build machine act each show the text once" {
  with_server(() => {
    (_, _, early) = simulate(
      only: [],
      () => tasks.all(
        () => transmit(packet(7, 1, 0, [0xaa], record(1, [5]))),
        () => { expect upload("aa", [`Speed {x:u8}`]) == "OK stored aa" },
        () => tasks.map_index(2, i => watch("watch{i}", "since=1h")),
      ),
    )
    held = "unit=7 boot=1 seq=0 message=1 no_dictionary: <05>"
    decoded = "unit=7 boot=1 seq=0 message=1 ok: Speed 5"
    for i, begun in early {
      lines = (begun + ask("", "watch{i}")).filter(it => it != "watching")
      expect lines == [decoded, "OK 1"] or lines == [held, decoded, "OK 2"]
    }
  })
}

// This runs many times, with a crash, a power loss or a bad disk at each write in turn.
test "whatever fails, what was confirmed or shown is kept, and a repeat isn't shown twice" {
  set_time_limit(120s)
  with_server(() => {
    bytes = packet(7, 1, 0, [0xaa], record(1, [5]) + record(1, [6]))
    (reply, seen) = simulate(() => {
      reply = upload("aa", [`Speed {x:u8}`])
      transmit(bytes)
      (reply, places("READ"))
    })

    wait(5s)
    power_loss()
    start([])

    kept = ask("READ", "later")
    expect kept.last() == "OK 2" or (kept == ["OK 0"] and seen == "")
    expect ask("TIMELINE", "later") == kept
    again = upload("aa", [`Speed {x:u8}`], "later")
    expect again == "OK unchanged aa" or (again == "OK stored aa" and reply != "OK stored aa")

    transmit(bytes)
    expect ask("READ", "later") == [
      "unit=7 boot=1 seq=0 message=1 ok: Speed 5",
      "unit=7 boot=1 seq=1 message=1 ok: Speed 6",
      "OK 2",
    ]
  })
}
