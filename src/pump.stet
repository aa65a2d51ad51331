// Shares the one pump among the groups. They take turns in order, and a turn has a time limit, so
// that a group which never fills can't keep the pump from the others.

import ./layout { Group, Pressure, group_count }
import ./pressures

pub const max_turn_seconds = 20

// What a group asks of the pump.
pub type Demand =
  | leave_alone  // It's to get no air now, however much it has.
  | finish_turn  // It may finish a turn that it has begun, but doesn't start one.
  | take_turn    // It's low, and waits in line.

pub type Demands = [Demand; group_count]

// What a group asks for by its pressure alone.
pub fn demand(pressure: Pressure, target: Pressure) -> Demand {
  if pressure >= target { return :leave_alone }
  if pressure >= target - pressures.top_up_margin { :finish_turn } else { :take_turn }
}

type TurnSeconds = Int where 0 <= it <= max_turn_seconds

pub type Pump { last_served: Group = :legs_b, turn_seconds_left: TurnSeconds = 0 }

pub fn Pump.new() -> Pump { Pump {} }

// Returns the group to fill in the next second.
pub fn Pump.choose(self, demands: Demands) -> Group? {
  claim if result is some(chosen) { demands[Int(chosen)] is not :leave_alone }
  claim every group: Group {
    if demands[Int(group)] is :take_turn { result is not none }
  }

  if @turn_seconds_left > 0 and demands[Int(@last_served)] is not :leave_alone {
    return @last_served
  }

  var next: Group? = none
  for group in Group.all {
    is_sooner =
      next is none or (next is some(other) and @turns_before(group) < @turns_before(other))
    if demands[Int(group)] is :take_turn and is_sooner { next = group }
  }

  next
}

// Records which group was filled in the last second.
pub fn Pump.record(edit self, pumped: Group?) {
  group = pumped else {
    @turn_seconds_left = 0
    return
  }

  is_same_turn = group == @last_served and @turn_seconds_left > 0
  @turn_seconds_left = (if is_same_turn { @turn_seconds_left } else { max_turn_seconds }) - 1
  @last_served = group
}

// How many groups are ahead of this one in the line.
fn Pump.turns_before(self, group: Group) -> Int {
  (Int(group) - Int(@last_served) - 1).floor_mod(group_count)
}

// The longest that a low group can still have to wait, in seconds.
pub spec fn Pump.longest_wait(self, group: Group) -> Int {
  claim 0 <= result <= 160

  @turn_seconds_left + @turns_before(group) * max_turn_seconds
}

// How far the group may yet fall behind an even share of the pump, in seconds. Each second of its
// own turn earns the other seven groups one apiece.
pub spec fn Pump.lag(self, group: Group) -> Int {
  claim 0 <= result <= 160

  is_its_turn = group == @last_served and @turn_seconds_left > 0
  if is_its_turn { 7 * (max_turn_seconds - @turn_seconds_left) } else { @longest_wait(group) }
}

pub spec fn after(pump: Pump, pumped: Group?) -> Pump {
  var next = pump
  next.record(pumped)
  next
}

// Whether this choice fills the group or brings its turn nearer, and keeps to its even share.
pub spec fn Pump.is_fair_to(self, group: Group, pumped: Group?) -> Bool {
  opaque
  next = after(self, pumped)
  if pumped == group { return next.lag(group) <= @lag(group) + 7 }
  next.longest_wait(group) < @longest_wait(group) and next.lag(group) < @lag(group)
}

// Whatever the others ask for, a group that stays low waits no more than 160 seconds, and gets an
// eighth of the pump's time.
pub proof fn no_group_starves(pump: Pump, demands: Demands, group: Group) {
  require demands[Int(group)] is :take_turn
  claim pump.is_fair_to(group, pump.choose(demands))
}
