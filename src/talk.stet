// Handles one connection: it reads each line, runs it on the shared rack, and sends the reply.
import net
import shared_state
import tasks
import server/listener
import ./capacity { Shortfall }
import ./clock { SharedRack }
import ./commands
import ./protocol { Command, Query }
import ./queries
import ./rack { Refusal }

const max_line_size = 256

pub const options: listener.Options = listener.Options {
  shutdown_timeout: 4s,
  accept_queue_timeout: forever,  // After a hold-up, every caller is late, and is owed an answer.
  files_per_connection: 0,
  memory_per_connection: 512 << 10,  // The status of the largest rack is about half of this.
  limits: tasks.Limits { cpu: :per_slice(10s), memory: 8 << 20 },
}

pub fn handle_connection(edit connection: listener.Connection, allows_drills: Bool) {
  claim before carry_out(command) { allows_drills or command is not :drill(_) }

  loop {
    connection.mark_idle()  // A shutdown doesn't wait for a connection that is between requests.
    line = read_request(edit connection)
    if line.trim().is_empty() { continue }

    request = protocol.parse(line) catch problem {
      match problem {
        // This closes the connection, since the client may be speaking some other protocol.
        :unknown_command => return connection.send("ERR unknown_command\n")
        :usage(usage) => connection.send("ERR usage {usage}\n")
      }

      continue
    }

    match request {
      :query(query) => connection.send(answer(query))
      :command(:drill(_)) if not allows_drills => connection.send("ERR drills_disabled\n")
      :command(command) => connection.send(carry_out(command))
      :quit => return connection.send("OK\n")
    }
  }
}

// **Hold-ups.** Fails with `:idle` after a minute of silence, which ends the connection. A hold-up
// can use up that minute though a request has arrived meanwhile, so this looks once more before it
// gives up.
fn read_request(edit connection: listener.Connection) -> List<u8> {
  loop {
    return connection.read_line(max_line_size) catch :idle {
      if not has_new_input(edit connection) { fail listener.EndReason.idle }
      continue
    }
  }
}

// It waits just long enough to see what has already arrived.
fn has_new_input(edit connection: listener.Connection) -> Bool {
  connection.idle_timeout = 10ms
  connection.fill_buffer() catch :idle { return false }
  connection.idle_timeout = options.idle_timeout
  true
}

// The whole reply comes from one read, so its numbers are all from the same moment.
fn answer(query: Query) -> Text {
  claim before shared_state.read(_, _) { clock.catch_up returned true }

  if not clock.catch_up() { fail listener.EndReason.draining }
  lines = shared_state.read(SharedRack, timed => queries.run(timed.rack, query)) catch refusal {
    return "ERR {describe(refusal)}\n"
  }

  lines + "OK\n"
}

// The check and the switch are in one change, so no other caller can act between them.
fn carry_out(command: Command) -> Text {
  claim before commands.run(_, _) { clock.catch_up returned true }

  if not clock.catch_up() { fail listener.EndReason.draining }
  lines = shared_state.change(
    SharedRack,
    (timed, _) => commands.run(edit timed.rack, command),
  ) catch refusal {
    return "ERR {describe(refusal)}\n"
  }

  lines + "OK\n"
}

pub fn describe(refusal: Refusal) -> Text {
  match refusal {
    :no_such_breaker => "no_such_breaker"
    :no_such_outlet => "no_such_outlet"
    :no_such_machine => "no_such_machine"
    :last_live_cord(machine) => "last_live_cord machine={machine}"
    :needed_by(machine) => "needed_by machine={machine}"
    :not_running => "not_running"
    :would_stop(machine) => "would_stop machine={machine}"
    :too_hot(heat_percent) => "too_hot heat_percent={heat_percent}"
    :over_capacity(Shortfall { part, room_ma, limit_ma }) => {
      place = match part {
        :feed(side) => "strip={side.name}"
        :breaker(id) => "breaker={id}"
      }

      "over_capacity {place} load_ma={room_ma} limit_ma={limit_ma}"
    }
  }
}

// The listener calls this whenever a connection ends, unless handle_connection returned normally.
pub fn send_goodbye(socket: net.Conn, reason: listener.EndReason) {
  match reason {
    :full => _ = Net.write(socket, "ERR server_full\n")
    :too_long => _ = Net.write(socket, "ERR line_too_long\n")
    :draining | :idle | :stopped(_) | :closed | :aborted => {}
  }
}
