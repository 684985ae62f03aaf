// One machine in the rack, and its cords.
import ./ids { OutletId, Side }
import ./units { Milliamps, Milliseconds }

// A name is one word of the protocol.
pub type Name = Text
  where is_name(it), "must be 1 to 64 letters, digits, dots, dashes or underscores"

fn is_name(text: Str) -> Bool {
  1 <= text.size <= 64
    and text.bytes.all(c => c.is_letter() or c.is_digit() or c is '.' | '-' | '_')
}

// What the user says about a machine. It draws `surge_ma` in all for its first `surge_ms`, and then
// `steady_ma`.
pub data Listing {
  name: Name,
  steady_ma: Milliamps,
  surge_ma: Milliamps,
  surge_ms: Milliseconds,
  is_protected: Bool,
} where surge_ma >= steady_ma

pub data Cord { outlet: OutletId }

pub type Machine { pub readonly listing: Listing, pub readonly a: Cord?, pub readonly b: Cord? }

pub fn Machine.new(take listing: Listing, a: OutletId?, b: OutletId?) -> Machine {
  Machine { listing, a: a.map(outlet => Cord { outlet }), b: b.map(outlet => Cord { outlet }) }
}

pub fn Machine.cord(self, side: Side) -> Cord? {
  if side is :a { @a } else { @b }
}

pub fn Machine.is_plugged_into(self, outlet: OutletId) -> Bool {
  @cord(outlet.breaker.side)?.outlet == outlet
}
