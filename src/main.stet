// strips --rack FILE --listen HOST:PORT [--drills]
//
// Plays a pair of switched power strips over TCP. README.md describes the file and the protocol.
import cli
import net
import settings
import shared_state
import tasks
import server/listener
import ./clock { SharedRack, TimedRack }
import ./commands
import ./forecast
import ./rack { Rack }
import ./rack_file { BadMachine, RackFile }
import ./talk

data Options is cli.Cli {
  rack: cli.File,        // the JSON file that lists the strips and the machines
  listen: net.Address,   // where callers connect
  drills: Bool = false,  // let callers stage faults
}

// Callers only change the rack through `commands.run`, and only the clock moves it on.
claim never uses shared_state.change except [talk.carry_out, clock.catch_up]
claim never uses shared_state.read except [talk.answer]
claim never uses talk.carry_out except [talk.handle_connection]
claim never uses Rack.tick except [clock.catch_up]
claim never uses Rack.switch_on except [commands.run]
claim never uses Rack.switch_off except [commands.run]
claim never uses Rack.start except [commands.run]
claim never uses Rack.stop except [commands.run]
claim never uses Rack.cycle except [commands.run]
claim never uses Rack.reset except [commands.run]
claim never uses Rack.overload except [commands.run]
claim never uses Rack.set_feed except [commands.run, forecast.forecast]

// The exit code is 2 for a bad option or rack file, and 1 for any other failure.
pub fn main() {
  Options { rack: file, listen: address, drills } = cli.read<Options>("strips")
  rack = settings.json_file<RackFile>(file.path()).to_rack() catch BadMachine(problem) {
    fail settings.invalid("--rack", "{problem}")
  }

  with SharedRack = shared_state.new(TimedRack(rack, Clock.monotonic())) {
    has_listened = listener.serve(
      address.host,
      address.port,
      talk.options,
      port => Console.line("listening on {address.line_with_port(port)}"),
      connection => talk.handle_connection(edit connection, drills),
      talk.send_goodbye,
      background: clock.keep_time,
    )
    if not has_listened { tasks.quit(1) }
  }
}
