// Estimates each region's load. A load squeezes the cells, so the heavier it is, the more pressure
// the same air has. The scale uses that in three ways:
// - It times a fill from flat, which gives a new estimate.
// - One second of filling a soft group shows the most that the load can be, which may lower one.
// - When the dummy moves, the estimate follows the jump in pressure.

import ./hardware { Readings, doubling_load, pump_rate }
import ./layout {
  Group, Load, Pressure, Region, for_each_group, for_each_region, group_count, mmhg, region_count,
}

// A fill is timed up to this pressure, which is low so that a small leak hardly slows it.
const mark = 10 * mmhg

// With no load that takes 10 seconds.
type FillSeconds = Int where 1 <= it <= 20

// Under this pressure a move can't be followed. But a fill from here is nearly as good as one from
// flat, so the region is weighed at its next turn of the pump.
const nearly_flat = 50

// Air is measured by the pressure that it would have with no load. The scale counts it in units
// this many times finer than a Pressure's, so that rounding matters little even on a soft group.
pub const fine_units = 1000

type FineAir = Int where 0 <= it <= 200 * mmhg * fine_units

// A fill that's being timed. `first_rise` is the pressure after its first second.
pub data Fill { group: Group, seconds: FillSeconds, first_rise: Pressure }

pub type Scale {
  loads: [Load?; region_count] = [none; region_count],
  pub readonly fill: Fill? = none,
  // What earlier moves showed of each group's air, or 0 if it has lost some since. Each move is
  // judged by this and not by the move before, whose rounding would mount up fast on a soft region.
  least_air: [FineAir; group_count] = [0; group_count],
}

// A scale that knows nothing yet.
pub fn Scale.new() -> Scale { Scale {} }

pub fn Scale.estimate(self, region: Region) -> Load? { @loads[Int(region)] }

// Until a region has been weighed, it's taken to carry the most that it can.
pub fn Scale.assumed_load(self, region: Region) -> Load { @estimate(region) else region.heaviest }

pub spec fn Scale.least_air_in(self, group: Group) -> Int { @least_air[Int(group)] }

// ---- Following a move ----

// The load has just moved, which changes a region's pressures by the same ratio as its filling
// rate. Forgetting the estimates instead would cut short every rest of a restless sleeper.
pub fn Scale.follow_movement(edit self, before: Readings, after: Readings) {
  claim every group: Group {
    spec air = @least_air_in(group)
    air == (old self).least_air_in(group)
      or air * ((old self).assumed_load(group.region) + doubling_load)
        <= before.pressure(group) * fine_units * doubling_load
  }

  claim every region: Region {
    spec now = @assumed_load(region)
    spec a = region.group(:a)
    spec b = region.group(:b)
    now == region.heaviest
      or accounts_for(now, @least_air_in(a), after.pressure(a))
      or accounts_for(now, @least_air_in(b), after.pressure(b))
  }

  // An estimate is lost only on a region that's nearly flat.
  claim every group: Group {
    @estimate(group.region) is not none
      or (old self).estimate(group.region) is none
      or before.pressure(group) < 50
  }

  @least_air = for_each_group(group => {
    max(@least_air[Int(group)], air_at(before.pressure(group), @assumed_load(group.region)))
  })

  @loads = for_each_region(region => @estimate_after_movement(region, before, after))
  @fill = none
}

// This load is heavy enough to squeeze that air to more than that pressure.
pub spec fn accounts_for(load: Int, air: Int, pressure: Int) -> Bool {
  (load + doubling_load) * air >= (pressure + 1) * fine_units * doubling_load
}

// The least air that has this pressure under this load.
fn air_at(pressure: Pressure, load: Load) -> FineAir {
  claim result * (load + doubling_load) <= pressure * fine_units * doubling_load

  pressure * fine_units * doubling_load / (load + doubling_load)
}

fn Scale.estimate_after_movement(self, region: Region, before: Readings, after: Readings) -> Load? {
  a = region.group(:a)
  b = region.group(:b)
  is_nearly_flat = max(before.pressure(a), before.pressure(b)) < nearly_flat
  if @estimate(region) is none or is_nearly_flat { return none }

  // Both answers err on the heavy side.
  min(
    load_squeezing(region, @least_air[Int(a)], after.pressure(a)),
    load_squeezing(region, @least_air[Int(b)], after.pressure(b)),
  )
}

// The readings are rounded down, so this rounds up, or many small moves could hide a load.
fn load_squeezing(region: Region, air: FineAir, pressure: Pressure) -> Load {
  claim result <= region.heaviest
  claim result == region.heaviest or accounts_for(result, air, pressure)

  if air == 0 { return region.heaviest }
  grams = ((pressure + 1) * fine_units * doubling_load).ceil_div(air) - doubling_load
  grams.clamp(0, region.heaviest)
}

// ---- Weighing by the pump ----

// Takes note of a second in which `pumped` was filled.
pub fn Scale.observe(edit self, pumped: Group?, before: Readings, after: Readings) {
  claim if pumped is some(group) and before.pressure(group) == 0 {
    @estimate(group.region) == load_at_rate(group.region, after.pressure(group))
  }

  claim every group: Group {
    @least_air_in(group)
      == (if after.pressure(group) < before.pressure(group) {
        0
      } else {
        (old self).least_air_in(group)
      })
  }

  @forget_lost_air(before, after)

  group = pumped else {
    @fill = none
    return
  }

  from = before.pressure(group)
  to = after.pressure(group)
  fill = @fill_after_second(group, from, to)
  @loads[Int(group.region)] = @estimate_after_pumping(group.region, fill, from, to)
  @fill = if to < mark { fill } else { none }
}

// The scale after a second, for claims.
pub spec fn Scale.after_second(self, pumped: Group?, before: Readings, after: Readings) -> Scale {
  opaque
  var next = self
  next.observe(pumped, before, after)
  next
}

fn Scale.forget_lost_air(edit self, before: Readings, after: Readings) {
  @least_air = for_each_group(group => {
    if after.pressure(group) < before.pressure(group) { 0 } else { @least_air[Int(group)] }
  })
}

// A timed fill gives the estimate when it reaches the mark. Its first second does too, since a
// movement or a leak may spoil the rest. Any other second of filling can only lower the estimate.
fn Scale.estimate_after_pumping(
  self,
  region: Region,
  timed: Fill?,
  from: Pressure,
  to: Pressure,
) -> Load? {
  require if timed is some(fill) { is_steady(fill, to) }

  if timed is some(fill) and (fill.seconds == 1 or to >= mark) { return load_from(fill, to) }
  if 0 < from < mark {
    return min(@assumed_load(region), most_load(region, from, to))
  }

  @estimate(region)
}

// Returns none unless the group has been filled from flat, steadily and without a break.
fn Scale.fill_after_second(self, group: Group, from: Pressure, to: Pressure) -> Fill? {
  if from == 0 { return Fill { group, seconds: 1, first_rise: to } }

  so_far = try @fill
  fill = Fill { ..so_far, seconds: try FillSeconds.of(so_far.seconds + 1) }
  if fill.group == group and is_steady(fill, to) { fill } else { none }
}

// A leak slows a fill more and more, which would make the sleeper seem lighter than they are.
fn is_steady(fill: Fill, pressure: Pressure) -> Bool {
  pressure * 100 >= fill.first_rise * fill.seconds * 99
}

fn load_from(fill: Fill, pressure: Pressure) -> Load {
  require is_steady(fill, pressure)

  // The estimate is never much less than the one that the first second alone would give.
  claim result == fill.group.region.heaviest or result + 200_000 >= fill.first_rise * 198

  load_at_rate(fill.group.region, pressure.ceil_div(fill.seconds))
}

// Rounding can hide less than this much of a second's rise. A hole's loss is rounded up by up to
// one unit of air, which the heaviest load squeezes to 1.8 of pressure, and a reading is rounded
// down by up to 1.
const hidden_rise = 3

// The most that the load can be, if a second of pumping took a group from one pressure to the
// other. A hole can come and go unmeasured, so this allows for the worst, which lets out a tenth of
// the air.
pub fn most_load(region: Region, from: Pressure, to: Pressure) -> Load {
  load_at_rate(region, to - from * 9 / 10 + hidden_rise)
}

pub type Rise = Int where -200_000 <= it <= 400_000

// The load under which a second of pumping raises the pressure by `rate`.
pub fn load_at_rate(region: Region, rate: Rise) -> Load {
  grams = (rate - pump_rate) * (doubling_load / pump_rate)
  grams.clamp(0, region.heaviest)  // A small leak under no load comes out below 0.
}
