// The JSON file in which the user describes the rack. README.md explains its fields.
import graph { Cycle, Graph }
import json { Json }
import ./breaker { Breaker, OutletCount }
import ./ids { BreakerId, OutletId, Side }
import ./machine { Listing, Machine, Name }
import ./rack { Rack }
import ./supply { Feed, Supply, max_breakers_per_strip }
import ./units { Milliamps, Milliseconds, Rating }
import ./terms/protection { is_safe }
import ./terms/wiring { has_real_outlets, is_outlet, share_an_outlet }

const max_needs = 16

pub data RackFile is Json {
  a: StripEntry,
  b: StripEntry,
  machines: List<MachineEntry>,
  start_gap_ms: Milliseconds = 500,
}

pub data StripEntry { feed_ma: Rating, breakers: BreakerEntries }
pub data BreakerEntry { rating_ma: Rating, outlets: OutletCount }
pub type BreakerEntries = List<BreakerEntry> where 1 <= it.size <= max_breakers_per_strip

pub data MachineEntry {
  name: Name,
  steady_ma: Milliamps,
  surge_ma: Milliamps,
  surge_ms: Milliseconds,
  cords: List<Text>,
  protected: Bool = false,
  needs: List<Text> = [],
}

pub data BadMachine { name: Text, mistake: Mistake }

pub type Mistake =
  | name_is_taken
  | surge_below_steady
  | no_cord
  | two_cords_in_one_strip
  | no_such_outlet(Text)
  | outlet_is_taken(Text)
  | too_many_needs
  | no_such_need(Text)
  | repeated_need(Text)
  | needs_itself

pub BadMachine is Shown {
  fn text(self) -> LogLine {
    match @mistake {
      :name_is_taken => "two machines are named {@name}"
      :surge_below_steady => "the surge_ma of {@name} is less than its steady_ma"
      :no_cord => "{@name} has no cord"
      :two_cords_in_one_strip => "{@name} has two cords in one strip"
      :no_such_outlet(cord) => "{@name} has a cord in {cord}, which isn't an outlet"
      :outlet_is_taken(cord) => "{@name} has a cord in {cord}, and so does another machine"
      :too_many_needs => "{@name} needs more than {max_needs} machines"
      :no_such_need(need) => "{@name} needs {need}, which isn't a machine"
      :repeated_need(need) => "{@name} needs {need} twice"
      :needs_itself => "{@name} needs itself, directly or through others"
    }
  }
}

// Returns the rack with every outlet off.
pub fn RackFile.to_rack(self) -> Rack {
  claim if succeeds { is_safe(result) }

  supply = Supply {
    feed_a: Feed { capacity_ma: @a.feed_ma },
    feed_b: Feed { capacity_ma: @b.feed_ma },
    breakers: @a.to_breakers(:a) + @b.to_breakers(:b),
  }

  var indexes = Map<Text, Size>()
  for index, entry in @machines {
    invariant every _, at in indexes { at < @machines.size }

    indexes[entry.name] = index
  }

  var machines = List<Machine>()
  for entry in @machines {
    invariant every each in machines {
      every need in each.listing.needs { need < @machines.size }
    }

    machine = entry.to_machine(supply, machines, indexes) catch mistake {
      fail BadMachine { name: entry.name, mistake }
    }

    machines.push(machine)
  }

  check_for_loops(machines)
  Rack(supply, machines, units.to_ticks(@start_gap_ms))
}

fn check_for_loops(machines: [Machine]) fails BadMachine {
  needs = Graph.of(machines, (edges, machine) => {
    for need in machine.listing.needs { edges.add(need) }
  })

  _ = needs.reverse_toposort() catch Cycle(cycle) {
    fail BadMachine { name: machines[cycle.nodes[0]].listing.name, mistake: :needs_itself }
  }
}

fn MachineEntry.to_machine(
  self,
  supply: Supply,
  others: [Machine],
  indexes: Map<Text, Size>,
) -> Machine fails Mistake {
  claim if succeeds {
    has_real_outlets(result, supply.breakers) and every other in others {
      result.listing.name != other.listing.name and not share_an_outlet(result, other)
    }
  }

  claim if succeeds {
    every need in result.listing.needs {
      any _, at in indexes { at == need }
    }
  }

  if others.any(other => other.listing.name == @name) { fail Mistake.name_is_taken }
  if @surge_ma < @steady_ma { fail Mistake.surge_below_steady }
  if @cords.is_empty() { fail Mistake.no_cord }

  var outlets = Map<Side, OutletId>()
  for cord in @cords {
    invariant every side, id in outlets {
      id.breaker.side == side
        and is_outlet(id, supply.breakers)
        and every other in others { not other.is_plugged_into(id) }
    }

    outlet = ids.parse_outlet(cord) else fail Mistake.no_such_outlet(cord)
    if not supply.has_outlet(outlet) { fail Mistake.no_such_outlet(cord) }
    if others.any(other => other.is_plugged_into(outlet)) { fail Mistake.outlet_is_taken(cord) }
    if outlets.has(outlet.breaker.side) { fail Mistake.two_cords_in_one_strip }
    outlets[outlet.breaker.side] = outlet
  }

  listing = Listing {
    name: @name,
    steady_ma: @steady_ma,
    surge_ma: @surge_ma,
    surge_ms: @surge_ms,
    is_protected: @protected,
    needs: @find_needs(indexes),
  }

  Machine(listing, outlets.get(:a), outlets.get(:b))
}

fn MachineEntry.find_needs(self, indexes: Map<Text, Size>) -> List<Size> fails Mistake {
  claim if succeeds {
    every need in result {
      any _, at in indexes { at == need }
    }
  }

  if @needs.size > max_needs { fail Mistake.too_many_needs }

  var needs = List<Size>()
  for name in @needs {
    index = indexes.get(name) else fail Mistake.no_such_need(name)
    if needs.has(index) { fail Mistake.repeated_need(name) }
    needs.push(index)
  }

  needs
}

fn StripEntry.to_breakers(self, side: Side) -> List<Breaker> {
  List.filled_by(@breakers.size, index => {
    entry = @breakers[index]
    Breaker(BreakerId { side, number: index + 1 }, entry.rating_ma, entry.outlets)
  })
}
