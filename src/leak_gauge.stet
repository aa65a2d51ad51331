// Measures how fast each group leaks while the mattress is in use, from the pressure that it loses
// when its valve is closed.

import ./hardware { Readings, Valves }
import ./layout { Group, Load, for_each_group, group_count }
import ./pressures
import ./pump

// The ten-thousandths of its pressure that a group loses in a second.
type LeakRate = Int where 0 <= it <= 10_000

// A group that has gone this long without being measured is measured as soon as it has air. Every
// hole has to be found within 600 seconds, and a flat group may wait 140 of them for the pump.
pub const max_unmeasured_seconds = 450

pub type UnmeasuredSeconds = Int where 0 <= it <= max_unmeasured_seconds

pub type LeakGauge {
  rates: [LeakRate; group_count] = [0; group_count],
  unmeasured: [UnmeasuredSeconds; group_count] = [0; group_count],
}

pub fn LeakGauge.new() -> LeakGauge { LeakGauge {} }

pub fn LeakGauge.rate(self, group: Group) -> LeakRate { @rates[Int(group)] }

// How long the mattress has alternated since the group's leak was last measured, up to the limit.
pub fn LeakGauge.unmeasured_seconds(self, group: Group) -> UnmeasuredSeconds {
  @unmeasured[Int(group)]
}

pub fn LeakGauge.has_found_leak(self) -> Bool {
  claim result == any group: Group { @rate(group) > 0 }

  Group.all.any(group => @rate(group) > 0)
}

// Takes note of a second that has passed with these valves.
pub fn LeakGauge.observe(
  edit self,
  valves: Valves,
  before: Readings,
  after: Readings,
  is_alternating: Bool,
) {
  // A leak is seen only in a group that lost pressure with its valve closed.
  claim every group: Group {
    @follows(old self, group, valves, before, after, is_alternating)
  }

  @rates = for_each_group(group => {
    if is_measurable(group, valves, before) {
      rate_between(before, after, group)
    } else {
      @rate(group)
    }
  })

  @unmeasured = for_each_group(group => {
    if is_measurable(group, valves, before) { return 0 }
    min(@unmeasured_seconds(group) + (if is_alternating { 1 } else { 0 }), max_unmeasured_seconds)
  })
}

fn is_measurable(group: Group, valves: Valves, before: Readings) -> Bool {
  valves.is_closed(group) and before.pressure(group) > 0
}

// Whether the gauge is as it should be for this group after a second, given how it was before.
pub spec fn LeakGauge.follows(
  self,
  earlier: LeakGauge,
  group: Group,
  valves: Valves,
  before: Readings,
  after: Readings,
  is_alternating: Bool,
) -> Bool {
  opaque
  if valves.is_closed(group) and before.pressure(group) > 0 {
    return @unmeasured_seconds(group) == 0
      and (@rate(group) > 0) == shows_leak(group, valves, before, after)
  }

  @rate(group) == earlier.rate(group)
    and (not is_alternating
      or @unmeasured_seconds(group) == min(earlier.unmeasured_seconds(group) + 1, 450))
}

pub spec fn shows_leak(group: Group, valves: Valves, before: Readings, after: Readings) -> Bool {
  valves.is_closed(group) and after.pressure(group) < before.pressure(group)
}

fn rate_between(before: Readings, after: Readings, group: Group) -> LeakRate {
  require before.pressure(group) > 0

  lost = before.pressure(group) - after.pressure(group)
  if lost > 0 { (lost * 10_000).ceil_div(before.pressure(group)) } else { 0 }
}

// Whether the group, once firm, would still carry this load after all the others had had a turn.
pub fn LeakGauge.can_wait_for_pump(self, group: Group, load: Load) -> Bool {
  if @rate(group) == 0 { return true }

  // A leak slows as the pressure falls, so taking each turn at its first second's pace is safe.
  lost_in_turn = min(@rate(group) * pump.max_turn_seconds, 10_000)
  var pressure = pressures.firm(load)
  for _ in 1..group_count { pressure = pressure * (10_000 - lost_in_turn) / 10_000 }
  pressure >= pressures.carrying(load)
}
