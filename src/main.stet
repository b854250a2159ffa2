// expander --collect HOST:PORT --listen HOST:PORT [--data DIR]
//
// Collects compact log records, and expands them with each firmware build's dictionary.
import cli
import net
import runtime
import system
import tasks
import server/listener
import server/saved_state
import server/saved_state_disk
import server/store
import ./changing
import ./chronicle { Chronicle }
import ./collector
import ./inbox { Inbox }
import ./library { Library }
import ./state { database, State }
import ./talk
import ./upgrade

// The store's rules can't see a datagram, so they'd let an unannounced boot take any build. These
// leave only the two functions whose claims say just what they store, and the library's own upkeep.
claim never uses store.Table.put except [
  State.add_datagram,
  saved_state.Database.attend,
  saved_state.Store,
]

claim never uses store.Table.insert except [
  State.add_datagram,
  State.add_dictionary,
  Chronicle.add,  // It can reach only its own tables.
  saved_state.Database.attend,
  saved_state.Store,
]

claim never uses store.Table.update except [saved_state.Database.attend, saved_state.Store]

// Anywhere else, a bad read of the disk would end a connection, or the whole server.
claim never uses saved_state.Database.change except [changing.change]

data Options is cli.Cli {
  collect: net.Address,  // where units send their records, over UDP
  listen: net.Address,   // where build machines and engineers connect, over TCP
  data: cli.File?,       // the folder that holds dictionaries and records (data by default)
}

// Returns false if it couldn't listen.
fn serve(address: net.Address) -> Bool {
  listener.serve(
    address.host,
    address.port,
    talk.options,
    port => Console.line("listening on {address.line_with_port(port)}"),
    connection => talk.handle_connection(edit connection),
    talk.send_goodbye,
  )
}

fn main() {
  system.private_file_modes()  // so that this machine's other users can't read what it saves
  options = cli.read<Options>("expander")
  data: Path = options.data?.path() else "data"
  with saved_state.Store = saved_state_disk.open_in(database, data),
      Inbox = inbox.new(runtime.read(:memory_limit)),
      Library = library.new() {
    has_listened = database.upkeep().run(() => {
      socket = net.listen_udp(options.collect.host, options.collect.port)
      upgrade.finish_chronicle()
      collector.collect_during(socket, () => serve(options.listen))
    })

    if not has_listened { tasks.quit(1) }
  }
}
