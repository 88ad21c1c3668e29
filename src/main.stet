// relay --listen HOST:PORT --data DIR
//
// Keeps the freshest element set for each satellite. README.md describes the protocol.
must only panic explicitly

import cli
import clock
import net
import runtime
import system
import tasks
import server/config
import server/listener
import server/wal
import ./catalog { Catalog }
import ./checkpoints
import ./data_folder
import ./mark { Mark, MarkState }
import ./memory
import ./records
import ./relay { Relay }
import ./syncing
import ./talk

data Options is cli.Cli {
  listen: net.Address,  // where trackers and stations connect
  data: cli.File,       // the folder that keeps the sets
}

// A push is the only way to add a set to the log, and a replay the only other way to store one.
claim never uses relay.State.store except [relay.State.push]
claim never uses wal.write except [relay.State.store, relay.State.begin_run]
claim never uses Catalog.store except [relay.State.store, records.replay]
claim never uses Catalog.begin except [relay.State.begin_run, records.replay]

// Each reply is the answer to the latest request, and is sent only once the disk has all that the
// answer could show. The only others are these two errors, and `send_goodbye`'s.
claim before listener.Connection.send(_, sent) inside talk.handle_connection {
  sent == "ERROR bad-request\n"
    or sent == "ERROR unavailable\n"
    or (last talk.carry_out returned answer
      and sent == answer
      and after talk.carry_out returned _ { syncing.has_synced() })
}

// Nobody hears from a relay with sets until its folder is marked as having them, so that a lost log
// can't pass for a new one, however the relay ends.
claim before listener.Connection.send(_, sent) inside talk.handle_connection {
  sent == "ERROR bad-request\n"
    or sent == "ERROR unavailable\n"
    or after talk.carry_out returned _ {
      (relay.State.has_sets returned false) or (mark.save returned _)
    }
}

claim never uses Mark.note_saved except [mark.save]

claim never uses network.io except [
  config.reserve_port,
  listener.serve,
  listener.Connection.address,
  listener.Connection.fill_buffer,
  listener.Connection.read_line,
  listener.Connection.send,
  listener.Connection.flush,
  talk.send_goodbye,
]

// The exit code is 2 for a bad option, 3 if the data is in use, 4 if it's damaged, 5 if there's
// too little memory for it, and 1 for any other failure.
fn main() {
  system.private_file_modes()
  Options { listen: address, data } = cli.read<Options>("relay")
  config.reserve_port(address.host, address.port)  // Clients wait while the log is replayed.

  max_satellites = memory.satellites_that_fit(runtime.read(:memory_limit))
  var catalog = Catalog.new()
  var log = data_folder.open_log(data.path(), edit catalog, max_satellites)
  with wal.Wal = edit log, Mark = MarkState.new(data.path()) {
    with Relay = relay.State.new(catalog, max_satellites, clock.random_id(Int.max_value())) {
      Relay.adopt_sets_from_before_runs()  // If the disk is full, each SINCE tries again.
      has_listened = tasks.cancel_when(() => serve(address), checkpoints.run_log)
      if not has_listened { tasks.quit(1) }
    }
  }
}

fn serve(address: net.Address) -> Bool {
  // A start after a crash makes a checkpoint. If serving began first, repeated crashes would keep
  // the log growing.
  while wal.is_checkpoint_due() and tasks.sleep(10ms) is :woke {}

  // A folder may have sets and no has-sets, after a crash or an upgrade. This saves it without
  // waiting for a request. If the disk fails, each reply tries again.
  _ = syncing.make_safe()

  listener.serve(
    address.host,
    address.port,
    talk.options,
    port => Console.line("listening on {address.line_with_port(port)}"),
    connection => talk.handle_connection(edit connection),
    talk.send_goodbye,
  )
}
