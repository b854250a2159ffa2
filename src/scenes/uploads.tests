// What a build machine is told, and which dictionary is kept.
import tasks
import server/scenarios { power_loss, set_disk_fault, start, write_bytes }
import ../unit { packet, record }
import ./steps { ask, send, transmit, upload, upload_request, with_server }

with scenarios

test "a build keeps its first dictionary, even through a power failure" {
  with_server(() => {
    expect upload("AA", ["Door open"]) == "OK stored aa"
    power_loss()
    start([])
    expect upload("aa", ["Door shut"], "later")
      == "ERR conflict aa already has a different dictionary"
    expect upload("aa", ["Door open"], "later") == "OK unchanged aa"
  })
}

test "a dictionary with a mistake isn't stored" {
  with_server(() => {
    expect upload("aa", [`{a:u24}`]) == "ERR dictionary message 1: the type of a is unknown"
    expect upload("aa", [`{a:u32}`]) == "OK stored aa"
  })
}

test "a message that's too large for any record doesn't keep the others from being read" {
  with_server(() => {
    expect upload("aa", [`{a:u64[255]}`, "Door open"]) == "OK stored aa"
    transmit(packet(7, 1, 0, [0xaa], record(2)))
    expect ask("READ") == ["unit=7 boot=1 seq=0 message=2 ok: Door open", "OK 1"]
  })
}

test "of two different uploads for one build at once, just one is stored" {
  with_server(() => {
    replies = simulate(only: [], () => tasks.map_index(2, i => upload("aa", ["Text {i}"], "b{i}")))
    expect replies.sorted()
      == ["ERR conflict aa already has a different dictionary", "OK stored aa"]
  })
}

test "an upload that can't be saved isn't confirmed" {
  with_server(() => {
    set_disk_fault(:full)
    expect upload("aa", ["Door open"]) == "ERR down"
    set_disk_fault(:ok)
    expect upload("aa", ["Door open"]) == "OK stored aa"
  })
}

test "a repeat isn't confirmed while the first upload is still on its way to the disk" {
  with_server(() => {
    request = upload_request(unit.dictionary("aa", ["Door open"]))
    set_disk_fault(:slow(3s))
    for builder in ["first", "second"] {
      expect write_bytes(builder, request, 1s).bytes().is_empty()
    }

    expect send("second", "") == "OK unchanged aa"
    power_loss()
    set_disk_fault(:ok)
    start([])
    expect upload("aa", ["Door open"], "later") == "OK unchanged aa"
  })
}
