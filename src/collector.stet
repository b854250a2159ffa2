// Receives datagrams in one task and saves them in another, so that a slow disk doesn't leave the
// socket unread.
import net
import tasks
import ./inbox { Inbox }
import ./library
import ./saving

const max_datagram_size = 65_535

// A full socket holds about this many bytes, with the overhead for each datagram. Stopping there
// keeps a flood from taking the whole core.
const max_backlog_size = 2 << 20
const socket_overhead = 256

// Collects datagrams for as long as `work` runs, and then saves those that are still waiting.
pub fn collect_during(socket: net.Socket, work: fn() -> Bool) -> Bool {
  (result, _) = tasks.all(() => {
    result = tasks.cancel_when(work, () => receive_all(socket))
    Inbox.close()
    result
  }, saving.save_all)

  result
}

fn receive_all(socket: net.Socket) {
  var bytes = List<u8>()
  bytes.reserve(max_datagram_size + 1)
  loop {
    bytes.clear()
    match Udp.receive(socket, edit bytes, max_datagram_size) {
      :ok(_, _) => {
        take_in(bytes)
        receive_backlog(socket, edit bytes)
      }
      :refused | :timed_out => {}
      :canceled => return
      :closed | :malformed => {
        Log.line("the UDP socket failed")
        tasks.quit(1)
      }
    }
  }
}

// Empties the socket without waiting. A wait gives every listing a turn, and more datagrams can
// come in that time than a run of waits would take.
fn receive_backlog(socket: net.Socket, edit bytes: List<u8>) {
  var room = max_backlog_size
  while room > 0 {
    bytes.clear()
    :ok(size, _) = Udp.receive_now(socket, edit bytes, max_datagram_size) else return
    take_in(bytes)
    room -= size + socket_overhead
  }
}

fn take_in(bytes: [u8]) {
  if Inbox.is_behind() { library.make_room() }
  match inbox.pack(bytes, Clock.now()) {
    some(packed) => Inbox.add(packed)
    none => Inbox.note_unreadable()
  }
}
