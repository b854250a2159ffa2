// What a damaged file or a stalled read costs.
import random
import sim
import server/scenarios { checkpoint, send_sigterm, set_disk_fault, start, wait, write_bytes }
import ../unit { packet, record, repeated }
import ./steps {
  ask, listen, total, transmit, transmit_together, upload, upload_request, with_server,
}

with scenarios

const old_boots = 20
const records_per_old_boot = 250

fn old_datagram(number: Int) -> List<u8> {
  records = repeated(records_per_old_boot, record(2, List.filled(255, u8(number))))
  packet(u32(number), 1, 0, [0xaa], records)
}

// Units 1 to 20 log enough that the store moves most of it, and the dictionary, to a file of rows.
// Returns that file's path, with the server stopped.
fn save_old_boots() -> Text {
  expect upload("aa", [`v {v:u8}`]) == "OK stored aa"
  for number in 1..=old_boots { transmit(old_datagram(number)) }
  send_sigterm()
  paths = scenarios.main_host().edit_disk(disk => disk.files.keys())
  [path] = paths.filter(it => it.ends_with(".table"))[..] else panic("there's one file of rows")
  copy path
}

fn contents_of(path: Str) -> List<u8> {
  scenarios.read_file_bytes(path) else panic("{path} is there")
}

// The server sees this even in a file that it has open.
fn overwrite(path: Str, bytes: [u8]) {
  scenarios.main_host().edit_disk(disk => { disk.files[path] = copy bytes })
}

test "a flipped bit costs only the datagrams that meet it, even after a restart" {
  with_server(() => {
    sim.allow_panics(1000)  // That's how the store ends a bad read. The server itself mustn't.
    path = save_old_boots()
    var bytes = contents_of(path)
    bytes[bytes.size / 2] ^= 1
    overwrite(path, bytes)

    for run in 0..2 {
      start([])
      engineer = "engineer{run}"
      spoiled = List
        .filled_by(old_boots, i => i + 1)
        .filter(number => ask("READ boot={number} WHERE v = 1", engineer) == ["ERR down"])
      expect 1 <= spoiled.size <= 2

      healthy = List.filled_by(4, i => packet(50, 1, u32(4 * run + i), [0xaa], record(1, [5])))
      transmit_together(healthy[..2] + spoiled.map(old_datagram) + healthy[2..])
      expect ask("BOOTS", engineer)[old_boots]
        == "unit=50 boot=21 build=aa records={4 * run + 4} lost=0"
      expect ask("STATUS", engineer)
        == ["OK datagrams={4 + spoiled.size} unreadable=0 unsaved=0 dropped={250 * spoiled.size}"]

      since = checkpoint()
      send_sigterm()
      expect since.exit_codes() == [0]
    }
  })
}

test "an upload that meets a bad read is answered, and its connection stays open" {
  with_server(() => {
    sim.allow_panics(1000)
    long_text = ".".repeat(4000)  // So that the start doesn't happen to read it with other rows.
    for build in ["bb", "cc", "dd"] { expect upload(build, [long_text]) == "OK stored {build}" }
    path = save_old_boots()
    sound = contents_of(path)
    start([])
    overwrite(path, sound.map(byte => ~byte))
    expect upload("cc", [long_text], "later") == "ERR down"
    overwrite(path, sound)
    expect upload("cc", [long_text], "later") == "OK unchanged cc"
  })
}

// Each has one record of its own, for an old boot or a new one. It's torn, so that it has to be
// compared with any that's saved under its number, but can't dispute it.
fn draw_datagrams(edit rng: random.Rng) -> List<List<u8>> {
  List.filled_by(1 + rng.below(12), i => {
    packet(u32(1 + rng.below(old_boots + 5)), 1, u32(20 * i + rng.below(20)), [0xaa], [1, 0])
  })
}

type ReadFault = flipped_bit | garbled_part | stall

test "whichever reads go bad, each record is saved or counted, and each request is answered" (
  seed: u64,
  fault: ReadFault,
) {
  set_time_limit(120s)
  with_server(() => {
    sim.allow_panics(1000)
    var rng = random.new(seed)
    path = save_old_boots()
    sound = contents_of(path)
    start([])

    var bytes = copy sound
    at = rng.below(bytes.size)
    match fault {
      :flipped_bit => bytes[at] ^= 1
      :garbled_part => for edit byte in bytes[rng.below(2) * at..] { byte = ~byte }
      :stall => set_disk_fault(:stalled(copy path), optional: true)
    }

    overwrite(path, bytes)
    datagrams = draw_datagrams(edit rng)
    transmit_together(datagrams)

    requests = [
      upload_request(unit.dictionary("aa", [`v {v:u8}`])),
      "BOOTS\n",
      "WANTED\n",
      "TIMELINE last=1\n",
      "WATCH since=1h message=1\n\n",
    ]
    early = requests.map(request => write_bytes(request, request[..], 0s).bytes())
    if fault is :stall {
      wait(75s)
      set_disk_fault(:ok)
    }

    for index, request in requests {
      reply = early[index].utf8_lossy() + listen(request)
      expect reply.lines().any(line => line.starts_with("OK") or line == "ERR down")
    }

    status = ask("STATUS")
    expect total(status, "datagrams") == datagrams.size and total(status, "unsaved") == 0
    saved = datagrams.size - total(status, "dropped")

    // None was dropped for another's sake, so sending each by itself saves no more of them.
    if fault is not :stall {
      for each_one in datagrams { transmit(each_one) }
    }

    overwrite(path, sound)
    expect total(ask("BOOTS"), "records") == old_boots * records_per_old_boot + saved
    expect ask("TIMELINE message=1").last() == "OK {saved}"

    transmit(packet(1, 1, 1000, [], record(1, [6])))
    expect ask("READ from=1000") == ["unit=1 boot=1 seq=1000 message=1 ok: v 6", "OK 1"]
  })
}
