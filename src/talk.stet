// Handles one TCP connection. Every reply ends with a line that begins with OK or ERR.
import cores
import error
import net
import tasks
import server/listener
import ./candidates { UnfitCondition }
import ./changing
import ./library
import ./protocol { BadRequest, UploadSize }
import ./reading
import ./reports
import ./upload { InvalidDictionary }
import ./watching

const max_line_size = 4_096
const memory_per_uploaded_byte = 16  // Measured with the largest dictionary.

// A client's system reports its reading in large steps, which take a slow reader minutes each.
const max_time_unread = 30m
const delivery_check_interval = 100ms
const never_woken = tasks.Notify.new()

pub const options: listener.Options = listener.Options {
  idle_timeout: 30m,
  write_timeout: max_time_unread,
  request_read_timeout: 2m,
  shutdown_timeout: 4s,
}

pub fn handle_connection(edit connection: listener.Connection) {
  answer_requests(edit connection) catch :closed {
    // The client may still be reading, and the system gives a closed socket only a few minutes.
    if Net.unacked_bytes(connection.socket) > 0 {
      Net.shutdown(connection.socket)
      wait_for_delivery(connection.socket, () => {
        tasks.sleep(delivery_check_interval) is :woke and not listener.is_draining()
      })
    }

    fail listener.EndReason.closed
  }
}

fn answer_requests(edit connection: listener.Connection) {
  loop {
    connection.mark_idle()  // A shutdown doesn't wait for a connection that is between requests.

    // A client that's still reading the last reply isn't idle, though the listener would say so.
    wait_for_delivery(copy connection.socket, () => {
      connection.wait_for_input_or(never_woken, delivery_check_interval, () => false) is :timed_out
    })

    last_line = respond(edit connection) catch e {
      match e {
        listener.EndReason(reason) => fail reason
        BadRequest(:fatal(why)) => return connection.send("ERR request {why}\n")
        BadRequest(:minor(why)) => "ERR request {why}"
        InvalidDictionary(invalid) => "ERR dictionary {invalid.why}"
        UnfitCondition(unfit) => "ERR condition {unfit.number} {unfit.why}"
        error.Error(failure) => {
          Log.line("the store failed: {failure}")
          "ERR down"
        }
      }
    }

    connection.send("{last_line}\n")
  }
}

// The end of a reply may stay in the socket long after it's sent. This waits until the client has
// taken it, or `pause` returns false.
fn wait_for_delivery(socket: net.ConnId, pause: fn() -> Bool fails listener.EndReason) {
  var left = Net.unacked_bytes(socket), last_taken = Clock.monotonic()
  while left > 0 and pause() {
    earlier = replace(edit left, Net.unacked_bytes(socket))
    if left < earlier { last_taken = Clock.monotonic() }
    if Clock.monotonic() - last_taken >= max_time_unread { fail listener.EndReason.idle }
  }
}

pub fn send_goodbye(socket: net.Conn, reason: listener.EndReason) {
  match reason {
    :full => _ = Net.write(socket, "ERR busy\n")
    :too_long => _ = Net.write(socket, "ERR request that's too long\n")
    :draining | :idle | :stopped(_) | :closed | :aborted => {}
  }
}

// Carries out the next request, and returns the last line of its reply.
fn respond(edit connection: listener.Connection) -> Text {
  line = connection.read_line(max_line_size)
  match protocol.parse(line, Clock.now()) {
    :upload(size) => receive_dictionary(edit connection, size)
    :records(search) => reading.list_records(edit connection, search)
    :watch(search) => watching.watch_records(edit connection, search)
    :boots => reports.list_boots(edit connection)
    :wanted => reports.list_wanted_dictionaries(edit connection)
    :status => reports.status()
  }
}

fn receive_dictionary(edit connection: listener.Connection, size: UploadSize) -> Text {
  source = connection.read_exact(size)
  library.make_room(memory_per_uploaded_byte * size)
  connection.reserve_memory(memory_per_uploaded_byte * size)
  dictionary =
    cores.compute(() => Frozen.of(upload.parse(source))) else fail listener.EndReason.full

  // A valid state needs this, and the closure can't see it unaided.
  prove dictionary.is_printable()
  match changing.change((state, _) => state.add_dictionary(dictionary.value)) {
    :stored => "OK stored {dictionary.build}"
    :unchanged => "OK unchanged {dictionary.build}"
    :conflict => "ERR conflict {dictionary.build} already has a different dictionary"
  }
}
