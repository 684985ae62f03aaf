// Parses a line into a request. README.md lists the commands.
import ./ids { BreakerId, Side, Target }
import ./units { Milliamps, Pause }

const default_pause_ms = 5000

// A `status` with no target is about the whole rack.
pub type Query = status(Target?) | machines | what_if(lost: Side)

// A fault that a caller stages, to see how a script copes with it.
pub type Drill = set_feed(Side, is_up: Bool) | overload(machine: Text, extra_ma: Milliamps)

pub type Command =
  | switch_on(Target)
  | switch_off(Target)
  | start(machine: Text)
  | stop(machine: Text)
  | cycle(machine: Text, pause_ms: Pause)
  | reset(BreakerId)
  | drill(Drill)

pub type Request = query(Query) | command(Command) | quit

// `:usage` is a known command with the wrong arguments, and says what they should be.
pub type BadRequest = unknown_command | usage(Text)

table Verb | usage: Str {
  status   | "status [STRIP|BREAKER|OUTLET]"
  machines | "machines"
  whatif   | "whatif STRIP"
  on       | "on STRIP|BREAKER|OUTLET"
  off      | "off STRIP|BREAKER|OUTLET"
  start    | "start MACHINE"
  stop     | "stop MACHINE"
  cycle    | "cycle MACHINE [MS]"
  reset    | "reset BREAKER"
  fail     | "fail STRIP"
  restore  | "restore STRIP"
  overload | "overload MACHINE MILLIAMPS"
  quit     | "quit"
}

pub fn parse(line: [u8]) -> Request fails BadRequest {
  words = (line.utf8() else fail BadRequest.unknown_command).words().list()
  first = words.first() else fail BadRequest.unknown_command
  verb = Verb.from_name(first.lower_ascii()) else fail BadRequest.unknown_command
  parse_arguments(verb, words[1..]) else fail BadRequest.usage(verb.usage)
}

fn parse_arguments(verb: Verb, arguments: [Str]) -> Request? {
  match (verb, arguments) {
    (:status, []) => :query(:status(none))
    (:status, [target]) => :query(:status(try ids.parse_target(target)))
    (:machines, []) => :query(:machines)
    (:whatif, [strip]) => :query(:what_if(try Side.from_name(strip)))
    (:on, [target]) => :command(:switch_on(try ids.parse_target(target)))
    (:off, [target]) => :command(:switch_off(try ids.parse_target(target)))
    (:start, [machine]) => :command(:start(machine))
    (:stop, [machine]) => :command(:stop(machine))
    (:cycle, [machine]) => :command(:cycle(machine, default_pause_ms))
    (:cycle, [machine, ms]) => :command(:cycle(machine, try Pause.of(try ms.to_u64())))
    (:reset, [breaker]) => :command(:reset(try ids.parse_breaker(breaker)))
    (:fail, [strip]) => :command(:drill(:set_feed(try Side.from_name(strip), false)))
    (:restore, [strip]) => :command(:drill(:set_feed(try Side.from_name(strip), true)))
    (:overload, [machine, ma]) => {
      :command(:drill(:overload(machine, try Milliamps.of(try ma.to_u64()))))
    }
    (:quit, []) => :quit
    else => none
  }
}
