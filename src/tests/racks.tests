// The racks that several files of tests use.
import json
import ../rack { Rack }
import ../rack_file { RackFile }
import ./plans { Machine, Plan }

const small_file: [u8] = embed "../small_rack.json"
const surge_file: [u8] = embed "../surge_rack.json"
const needs_file: [u8] = embed "../needs_rack.json"

pub const small_rack = plans.read(small_file)

// One breaker can't stand the surge of disks, and two can.
pub const surge_rack = plans.read(surge_file)

// Here web needs db, which needs disks. Net is protected, and gpu leaves no room for disks.
pub const needs_rack = plans.read(needs_file)

// One breaker can't stand this surge of db, and two can.
pub const heavy_db_rack = needs_rack.with_machine("db", surge_ma: 40_000, surge_ms: 3000)

pub const protected_db_rack = needs_rack.with_machine("db", protected: true)

// With kvm in place of gpu, there's room for every machine.
pub const roomy_rack =
  needs_rack.with_machine("gpu", new_name: "kvm", steady_ma: 1000, surge_ma: 1000)

// Each strip has one breaker.
pub fn rack_of(take machines: List<Machine>) -> Plan {
  plans.rack(plans.strip(feed_ma: 16_000, rating_ma: 10_000, outlets: 3), machines)
}

// Reads a plan's file as main does.
pub fn open(plan: Plan) -> Rack { json.decode_strict<RackFile>(plan.file()).to_rack() }
