// The racks that several files of tests use.

pub const small_rack: [u8] = embed "../small_rack.json"

// One breaker can't stand the surge of disks, and two can.
pub const surge_rack: [u8] = embed "../surge_rack.json"

pub fn surge_rack_rated(strip: Str, rating_ma: Int) -> List<u8> {
  start = `"STRIP": {"feed_ma": 16000, "breakers": [{"rating_ma": `.replace("STRIP", strip)
  surge_rack.replace("{start}10000", "{start}{rating_ma}")
}

// Here web needs db, which needs disks. Net is protected, and gpu leaves no room for disks.
pub const needs_rack: [u8] = embed "../needs_rack.json"

// One breaker can't stand this surge of db, and two can.
pub const heavy_db_rack = needs_rack.replace(`4000, "surge_ms": 1000`, `40000, "surge_ms": 3000`)

// With kvm in place of gpu, there's room for every machine.
pub const roomy_rack = needs_rack.replace(
  `"gpu", "steady_ma": 8000, "surge_ma": 8000`,
  `"kvm", "steady_ma": 1000, "surge_ma": 1000`,
)

pub const protected_db_rack = needs_rack.replace(`["disks"]`, `["disks"], "protected": true`)

// Each strip has a 16000 mA feed, and one breaker with three outlets.
pub fn rack_of(machines: [Str], a1_rating_ma: Int = 10_000) -> Text {
  strips = [a1_rating_ma, 10_000].map(rating_ma => {
    "\{'feed_ma': 16000, 'breakers': [\{'rating_ma': {rating_ma}, 'outlets': 3}]}"
  })

  "\{'a': {strips[0]}, 'b': {strips[1]}, 'machines': [{machines.join(",")}]}".replace("'", `"`)
}
