// What becomes of datagrams, as BOOTS and STATUS tell of it.
import server/scenarios { checkpoint, power_loss, send_sigterm, set_disk_fault, start, wait }
import ../unit { packet, record, repeated }
import ./steps { ask, send, transmit, upload, with_server }

with scenarios

// ## Headers

test "boots are listed in the order that they were heard from" {
  with_server(() => {
    transmit(packet(7, 99, 2, [], record(1)))
    transmit(packet(3, 50, 0, [0xaa], record(1) + record(2)))
    transmit("GET / HTTP/1.1")
    expect ask("BOOTS") == [
      "unit=7 boot=1 build=unannounced records=1 lost=2",
      "unit=3 boot=2 build=aa records=2 lost=0",
      "OK 2",
    ]
    expect ask("BOOTS now") == ["ERR request BOOTS takes no arguments"]
    expect ask("STATUS") == ["OK datagrams=3 unreadable=1 unsaved=0 dropped=0"]
  })
}

test "a datagram with no records still shows how many were lost before it" {
  with_server(() => {
    transmit(packet(7, 1, 5, [0xaa], []))
    expect ask("BOOTS") == ["unit=7 boot=1 build=aa records=0 lost=5", "OK 1"]
    transmit(packet(7, 1, 2, [], record(1)))
    expect ask("BOOTS") == ["unit=7 boot=1 build=aa records=1 lost=4", "OK 1"]
  })
}

test "a build's id may have 32 bytes, and a datagram with a longer one is unreadable" {
  with_server(() => {
    transmit(packet(7, 1, 0, repeated(33, [0xab]), record(1)))
    transmit(packet(8, 1, 0, repeated(32, [0xab]), record(1)))
    expect ask("STATUS") == ["OK datagrams=2 unreadable=1 unsaved=0 dropped=0"]
    expect ask("BOOTS") == ["unit=8 boot=1 build={"ab".repeat(32)} records=1 lost=0", "OK 1"]
  })
}

test "a datagram's records are numbered on past the highest u32" {
  with_server(() => {
    transmit(packet(7, 1, 4294967295, [], record(1) + record(2)))
    for command in ["READ", "TIMELINE"] {
      expect ask("{command} from=4294967296")
        == ["unit=7 boot=1 seq=4294967296 message=2 unannounced: <>", "OK 1"]
    }

    expect ask("BOOTS") == ["unit=7 boot=1 build=unannounced records=2 lost=4294967295", "OK 1"]
  })
}

// ## Waiting for the disk

test "records wait while the disk is full, and are saved afterward" {
  with_server(() => {
    set_disk_fault(:full)
    for sequence in 0..3 { transmit(packet(7, 99, u32(sequence), [], record(1))) }
    expect ask("BOOTS") == ["OK 0"]
    expect ask("STATUS") == ["OK datagrams=3 unreadable=0 unsaved=3 dropped=0"]

    set_disk_fault(:ok)
    wait(5s)
    expect ask("BOOTS") == ["unit=7 boot=1 build=unannounced records=3 lost=0", "OK 1"]
    expect ask("STATUS") == ["OK datagrams=3 unreadable=0 unsaved=0 dropped=0"]
  })
}

test "records that meet only a slow or failing write still wait, however long it takes" {
  with_server(() => {
    set_disk_fault(each<scenarios.DiskFault>(:slow(5m), :error, :full))
    for sequence in 0..3 { transmit(packet(7, 99, u32(sequence), [], record(1))) }
    wait(4m)
    set_disk_fault(:ok)
    wait(6m)
    expect ask("STATUS") == ["OK datagrams=3 unreadable=0 unsaved=0 dropped=0"]
    expect ask("BOOTS") == ["unit=7 boot=1 build=unannounced records=3 lost=0", "OK 1"]
  })
}

test "a record isn't shown until it's on disk, and a repeat meanwhile isn't shown twice" {
  with_server(() => {
    set_disk_fault(:slow(3s))
    for _ in 0..2 { transmit(packet(7, 99, 0, [], record(1))) }
    expect ask("READ") == ["OK 0"]

    wait(10s)
    shown = send("engineer", "READ\n")
    expect shown.ends_with("Z unit=7 boot=1 seq=0 message=1 unannounced: <>\nOK 1")

    // Even the time that it arrived stays the same.
    power_loss()
    set_disk_fault(:ok)
    start([])
    transmit(packet(7, 99, 0, [], record(1)))
    expect send("later", "READ\n") == shown
  })
}

test "an announcement with no records is unsaved until listings have it" {
  with_server(() => {
    expect upload("aa", [`count {n:u8}`]) == "OK stored aa"
    transmit(packet(14, 1, 0, [], record(1, [7])))
    set_disk_fault(:slow(3s))
    transmit(packet(14, 1, 1, [0xaa], []))
    expect ask("STATUS") == ["OK datagrams=2 unreadable=0 unsaved=1 dropped=0"]

    set_disk_fault(:ok)
    expect scenarios.becomes_true(10s, () => ask("STATUS")[0].contains(" unsaved=0 "))
    expect ask("READ unit=14 show=text") == ["count 7", "OK 1"]
  })
}

test "a shutdown saves the records that are still waiting" {
  with_server(() => {
    set_disk_fault(:slow(1s))
    for sequence in 0..3 { transmit(packet(7, 99, u32(sequence), [], record(1))) }
    since = checkpoint()
    send_sigterm()
    expect since.exit_codes() == [0]

    set_disk_fault(:ok)
    start([])
    expect ask("BOOTS") == ["unit=7 boot=1 build=unannounced records=3 lost=0", "OK 1"]
  })
}

test "a shutdown doesn't wait for a disk that stays full, and logs what it dropped" {
  with_server(() => {
    set_disk_fault(:full)
    transmit(packet(7, 99, 0, [], record(1) + record(1)))
    since = checkpoint()
    send_sigterm()
    expect since.exit_codes() == [0] and checkpoint().at - since.at < 5000
    expect scenarios.server_log(0).any(line => line.contains("2 records were dropped"))
  })
}
