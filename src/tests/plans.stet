// How every test and script writes a rack file.
//
// A plan shares no type with rack_file.stet. So it can hold a mistake, and a field that's renamed
// there fails the tests.
import json { Json }

// A field that's none is left out of the file.
pub data Plan is Json { a: Strip, b: Strip, start_gap_ms: Int? = none, machines: List<Machine> }

pub data Strip { feed_ma: Int, breakers: List<Breaker> }
pub data Breaker { rating_ma: Int, outlets: Int }

pub data Machine {
  name: Text,
  steady_ma: Int,
  surge_ma: Int,
  surge_ms: Int,
  cords: List<Text>,
  protected: Bool? = none,
  needs: List<Text>? = none,
}

pub fn read(file: [u8]) -> Plan {
  json.decode_strict<Plan>(file) catch problem { panic("a bad rack file: {problem}") }
}

pub fn Plan.file(self) -> Text { json.encode(self) }

// ## Parts

// Both strips are alike.
pub fn rack(strip: Strip, take machines: List<Machine>, start_gap_ms: Int? = none) -> Plan {
  Plan { a: strip, b: strip, start_gap_ms, machines }
}

// Its breakers are all alike.
pub fn strip(feed_ma: Int, breakers: Size = 1, rating_ma: Int, outlets: Int) -> Strip {
  Strip { feed_ma, breakers: List.filled(breakers, Breaker { rating_ma, outlets }) }
}

// It has no surge, unless it's given one.
pub fn machine(
  name: Str,
  cords: [Text],
  steady_ma: Int,
  surge_ma: Int? = none,
  surge_ms: Int = 0,
  protected: Bool? = none,
  take needs: List<Text>? = none,
) -> Machine {
  Machine { name, steady_ma, surge_ma: surge_ma else steady_ma, surge_ms, cords, protected, needs }
}

// A protected machine that's named for its outlet. Its own surge would trip a breaker of 30 A, so
// there it's held.
pub fn held_machine(outlet: Text) -> Machine {
  machine(
    "m{outlet}",
    [outlet],
    steady_ma: 100,
    surge_ma: 60_000,
    surge_ms: 3_600_000,
    protected: true,
  )
}

// The largest rack that a file may list has 2,048 outlets, each with a machine.
pub const max_breakers = 16
pub const max_outlets = 64

pub fn largest_rack_outlets() -> List<Text> {
  var outlets = List<Text>()
  for side in ["a", "b"] {
    for breaker in 1..=max_breakers {
      for number in 1..=max_outlets { outlets.push("{side}{breaker}.{number}") }
    }
  }

  outlets
}

pub fn largest_rack(feed_ma: Int, rating_ma: Int, take machines: List<Machine>) -> Plan {
  rack(strip(feed_ma, max_breakers, rating_ma, max_outlets), machines, start_gap_ms: 0)
}

// ## Changes, which panic if what they name isn't in the rack

// Changes just the fields that are given.
pub fn Plan.with_machine(
  take self,
  name: Str,
  take new_name: Text? = none,
  take cords: List<Text>? = none,
  steady_ma: Int? = none,
  surge_ma: Int? = none,
  surge_ms: Int? = none,
  protected: Bool? = none,
  take needs: List<Text>? = none,
) -> Plan {
  edit listed = @machines.first_where(each => each.name == name) else panic("no machine {name}")
  listed = Machine {
    name: new_name else listed.name,
    steady_ma: steady_ma else listed.steady_ma,
    surge_ma: surge_ma else listed.surge_ma,
    surge_ms: surge_ms else listed.surge_ms,
    cords: cords else listed.cords,
    protected: protected else listed.protected,
    needs: needs else listed.needs,
  }

  self
}

// Changes just the fields that are given, of a breaker such as "a2".
pub fn Plan.with_breaker(
  take self,
  name: Str,
  rating_ma: Int? = none,
  outlets: Int? = none,
) -> Plan {
  edit strip = match name[..1] {
    "a" => @a
    "b" => @b
    else => panic("no breaker {name}")
  }

  edit breaker = strip.breakers.get((name[1..].to_int() else 0) - 1) else panic("no breaker {name}")
  breaker = Breaker {
    rating_ma: rating_ma else breaker.rating_ma,
    outlets: outlets else breaker.outlets,
  }

  self
}

pub fn Plan.plus(take self, take added: Machine) -> Plan {
  @machines.push(added)
  self
}
