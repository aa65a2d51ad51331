// Estimates each region's load from the time that a flat group takes to fill. A load squeezes the
// cells, so the heavier it is, the sooner they reach a given pressure.

import ./hardware { Readings, doubling_load, pump_rate }
import ./layout { Group, Load, Pressure, Region, for_each_region, mmhg, region_count }

// A fill is timed up to this pressure, which is low so that a small leak hardly slows it.
const mark = 10 * mmhg

// With no load that takes 10 seconds.
type FillSeconds = Int where 1 <= it <= 20

// A fill that's being timed. `first_rise` is the pressure after its first second.
pub data Fill { group: Group, seconds: FillSeconds, first_rise: Pressure }

pub type Scale {
  loads: [Load?; region_count] = [none; region_count],
  pub readonly fill: Fill? = none,
}

// A scale that knows nothing yet.
pub fn Scale.new() -> Scale { Scale {} }

pub fn Scale.estimate(self, region: Region) -> Load? { @loads[Int(region)] }

// Until a region has been weighed, it's taken to carry the most that it can.
pub fn Scale.assumed_load(self, region: Region) -> Load { @estimate(region) else region.heaviest }

// The load has just moved, which changes a region's pressures by the same ratio as its filling
// rate. Forgetting the estimates instead would cut short every rest of a restless sleeper.
pub fn Scale.follow_movement(edit self, before: Readings, after: Readings) {
  claim every region: Region {
    spec was = (old self).assumed_load(region)
    spec now = @assumed_load(region)
    spec a = region.group(:a)
    spec b = region.group(:b)
    now == region.heaviest
      or has_followed(was, now, before.pressure(a), after.pressure(a))
      or has_followed(was, now, before.pressure(b), after.pressure(b))
  }

  @loads = for_each_region(region => @estimate_after_movement(region, before, after))
  @fill = none
}

// An estimate has changed by at least the ratio that a pressure did.
pub spec fn has_followed(estimate: Int, new_estimate: Int, before: Int, after: Int) -> Bool {
  before > 0 and (new_estimate + doubling_load) * before >= (estimate + doubling_load) * (after + 1)
}

fn Scale.estimate_after_movement(self, region: Region, before: Readings, after: Readings) -> Load? {
  load = try @estimate(region)

  // Rounding matters least in the firmer group.
  a = region.group(:a)
  group = if before.pressure(a) >= before.pressure(a.partner()) { a } else { a.partner() }
  if before.pressure(group) < mark { return none }

  grams = rescaled(load + doubling_load, before.pressure(group), after.pressure(group))
  (grams - doubling_load).clamp(0, region.heaviest)
}

// The readings are rounded down, so this rounds up, or many small moves could hide a load.
fn rescaled(grams: Int, before: Pressure, after: Pressure) -> Int {
  require 0 <= grams <= 360_000 and before > 0
  claim result * before >= grams * (after + 1)

  (grams * (after + 1)).ceil_div(before)
}

// Takes note of a second in which `pumped` was filled.
pub fn Scale.observe(edit self, pumped: Group?, before: Readings, after: Readings) {
  claim if pumped is some(group) and before.pressure(group) == 0 {
    @estimate(group.region) == load_at_rate(group.region, after.pressure(group))
  }

  @fill = @fill_after_second(pumped, before, after)
  fill = @fill else return
  pressure = after.pressure(fill.group)
  is_done = pressure >= mark

  // The first second gives an estimate too, since a movement or a leak may spoil the rest.
  if fill.seconds == 1 or is_done { @loads[Int(fill.group.region)] = load_from(fill, pressure) }
  if is_done { @fill = none }
}

pub spec fn after(scale: Scale, pumped: Group?, start: Readings, end: Readings) -> Scale {
  var next = scale
  next.observe(pumped, start, end)
  next
}

// Returns none unless the group has been filled from flat, steadily and without a break.
fn Scale.fill_after_second(self, pumped: Group?, before: Readings, after: Readings) -> Fill? {
  group = try pumped
  pressure = after.pressure(group)
  if before.pressure(group) == 0 { return Fill { group, seconds: 1, first_rise: pressure } }

  so_far = try @fill
  fill = Fill { ..so_far, seconds: try FillSeconds.of(so_far.seconds + 1) }
  if fill.group == group and is_steady(fill, pressure) { fill } else { none }
}

// A leak slows a fill more and more, which would make the sleeper seem lighter than they are.
fn is_steady(fill: Fill, pressure: Pressure) -> Bool {
  pressure * 100 >= fill.first_rise * fill.seconds * 99
}

fn load_from(fill: Fill, pressure: Pressure) -> Load {
  require is_steady(fill, pressure)

  // The estimate is never much less than the one that the first second alone would give.
  claim result == fill.group.region.heaviest or result + 200_000 >= fill.first_rise * 198

  load_at_rate(fill.group.region, pressure.ceil_div(fill.seconds))
}

// The load under which a second of pumping raises the pressure by `rate`.
pub fn load_at_rate(region: Region, rate: Pressure) -> Load {
  grams = (rate - pump_rate) * (doubling_load / pump_rate)
  grams.clamp(0, region.heaviest)  // A small leak under no load comes out below 0.
}
