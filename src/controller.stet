// The mattress's controller. Each second it sets the valves, going only by its sensors. A
// battery runs its clock and sensors through a power cut, but not its pump or valves.

import ./alarms { Cause }
import ./hardware { Readings, Valves }
import ./layout { Group, Pressure, Region, Side, for_each_group, group_count }
import ./leak_gauge { LeakGauge }
import ./leak_test { Findings }
import ./pressures
import ./pump { Demand, Pump }
import ./relief { Relief }
import ./scale { Scale }

// Each side rests for half of a cycle.
const cycle_seconds = 600
const half_cycle_seconds = cycle_seconds / 2

pub type CycleSecond = Int where 0 <= it < cycle_seconds

const nursing_seconds = 20 * 60

pub type NursingSeconds = Int where 1 <= it <= nursing_seconds

// A region that has gone this long without relief raises an alarm.
const max_unrelieved_seconds = 45 * 60

pub type Mode =
  | idle
  | alternating
  | nursing(seconds_left: NursingSeconds)
  | testing(leak_test.Stage)
  | packing
  | emergency

// The buttons on the controller's panel.
pub type Command = start | nurse | test | pack | cpr | reset

// Why a command was refused, which leaves everything as it was.
pub type Refusal =
  | emergency
  | no_power
  | already_nursing
  | already_testing
  | already_packing
  | occupied
  | no_emergency
  | still_deflating

pub type Controller {
  pub readonly mode: Mode = :idle,
  pub readonly scale: Scale = Scale.new(),
  pub readonly leak_gauge: LeakGauge = LeakGauge.new(),
  pub readonly relief: Relief = Relief.new(),
  pub readonly findings: Findings? = none,  // from the latest leak test, if it ran to its end
  pub readonly pump: Pump = Pump.new(),
  // This never stops or restarts, so that no run of commands can keep one side from its rest.
  pub readonly cycle_second: CycleSecond = 0,
  // Whether the last second was in the group's own five minutes, and it was vented or stayed down.
  pub readonly was_kept_down: [Bool; group_count] = [false; group_count],
}

pub fn Controller.new() -> Controller { Controller {} }

// ---- Commands and events ----

pub fn Controller.obey(edit self, command: Command, readings: Readings) fails Refusal {
  claim if fails { identical(self, old self) }

  if @refusal(command, readings) is some(refusal) { fail refusal }
  if command is :test { @findings = none }
  @mode = match command {
    :start | :reset => :alternating
    :nurse => :nursing(nursing_seconds)
    :test => :testing(leak_test.first_stage())
    :pack => :packing
    :cpr => :emergency
  }
}

fn Controller.refusal(self, command: Command, readings: Readings) -> Refusal? {
  match command {
    :cpr => none
    :start | :nurse | :test | :pack if @mode is :emergency => :emergency
    _ if not readings.has_power => :no_power
    :start => none
    :nurse => if @mode is :nursing(_) { :already_nursing } else { none }
    :test | :pack if readings.is_occupied => :occupied
    :test => if @mode is :testing(_) { :already_testing } else { none }
    :pack => if @mode is :packing { :already_packing } else { none }
    :reset if @mode is not :emergency => :no_emergency
    :reset => if readings.is_flat() { none } else { :still_deflating }
  }
}

// A mat under the cells senses that the load has moved, but not by how much.
pub fn Controller.notice_movement(edit self, before: Readings, after: Readings) {
  @scale.follow_movement(before, after)

  // A sleeper needs relief. Their weight would hide a leak, and packing would sink them.
  if @mode is :testing(_) | :packing and after.is_occupied { @mode = :alternating }
}

// Without the pump, a leak test would blame groups that had no chance to fill.
pub fn Controller.notice_power_cut(edit self) {
  if @mode is :testing(_) { @mode = :idle }
}

// ---- Setting the valves ----

// How the valves are set for the next second.
pub fn Controller.valves(self, readings: Readings) -> Valves {
  // Except in packing, a group is vented only while it has air to spare or each of its neighbors is
  // firm, and never along with a neighbor.
  claim every group: Group, neighbor: Group {
    if result.is_venting(group) and group.is_next_to(neighbor) and @mode is not :packing {
      (readings.pressure(group) > pressures.too_firm(@scale.assumed_load(group.region))
          or readings.pressure(neighbor) >= pressures.firm(@scale.assumed_load(neighbor.region)))
        and not result.is_venting(neighbor)
    }
  }

  claim every group: Group {
    if @is_low(group, readings) and readings.has_power and not result.is_venting(group) {
      @pump.is_fair_to(group, result.pumped)
    }
  }

  claim every group: Group {
    if @is_due_to_be_measured(group, readings) { result.is_closed(group) }
  }

  if @mode is :emergency { return Valves { is_dumping: true } }
  if not readings.has_power { return Valves {} }
  if @mode is :packing { return Valves { vents: [true; group_count] } }

  vents = for_each_group(group => @may_vent(group, readings))
  demands =
    for_each_group(group => if vents[Int(group)] { :leave_alone } else { @demand(group, readings) })
  prove every group: Group {
    if demands[Int(group)] is :take_turn { @pump.is_fair_to(group, @pump.choose(demands)) }
  } by {
    pump.no_group_starves(@pump, demands, group)
  }

  Valves { pumped: @pump.choose(demands), vents }
}

// ---- Venting ----

fn Controller.may_vent(self, group: Group, readings: Readings) -> Bool {
  @is_scheduled_to_rest(group)
    and (@has_air_to_spare(group, readings) or @may_give_up_load(group, readings))
}

// It's the group's own five minutes. The schedule runs on in a power cut, when no valve can open.
fn Controller.is_scheduled_to_rest(self, group: Group) -> Bool {
  @mode is :alternating and group.side == @resting_side()
}

fn Controller.resting_side(self) -> Side {
  if @cycle_second < half_cycle_seconds { :a } else { :b }
}

// A group that's too firm, as after nursing mode, can lose some air and still carry the load
// itself, so it needs nothing of its neighbors.
fn Controller.has_air_to_spare(self, group: Group, readings: Readings) -> Bool {
  readings.pressure(group) > pressures.too_firm(@scale.assumed_load(group.region))
}

// This is asked every second, so a resting group's vent closes as soon as a neighbor goes soft.
fn Controller.may_give_up_load(self, group: Group, readings: Readings) -> Bool {
  Group.all.all(other => not group.is_next_to(other) or @is_firm(other, readings))
    and @can_partner_last(group)
}

fn Controller.is_firm(self, group: Group, readings: Readings) -> Bool {
  readings.pressure(group) >= pressures.firm(@scale.assumed_load(group.region))
}

fn Controller.can_partner_last(self, group: Group) -> Bool {
  @leak_gauge.can_wait_for_pump(group.partner(), @scale.assumed_load(group.region))
}

// ---- Filling ----

// What the region's groups are filled to, or none if they aren't being filled.
pub fn Controller.target(self, region: Region) -> Pressure? {
  match @mode {
    :idle | :testing(:holding(_, _)) | :packing | :emergency => none
    :testing(:filling(_)) => leak_test.fill_pressure
    :alternating => pressures.target(@scale.assumed_load(region))
    :nursing(_) => pressures.nursing
  }
}

fn Controller.demand(self, group: Group, readings: Readings) -> Demand {
  target = @target(group.region) else return :leave_alone
  wanted = pump.demand(readings.pressure(group), target)
  if wanted is :leave_alone or @is_passed_over(group, readings) { :leave_alone } else { wanted }
}

// The three reasons for which the pump leaves a group alone, though it wants air.
fn Controller.is_passed_over(self, group: Group, readings: Readings) -> Bool {
  @stays_down_through_move(group, readings)
    or @gives_up_place_in_line(group, readings)
    or @is_due_to_be_measured(group, readings)
}

// A move can leave a neighbor short of firm, which closes a resting group's vent. With no leak, the
// neighbor is topped up in seconds. Filling the resting group meanwhile could cost it its rest in
// every cycle.
pub fn Controller.stays_down_through_move(self, group: Group, readings: Readings) -> Bool {
  @can_stay_down(group, readings) and @is_scheduled_to_rest(group)
}

// If a group's rest is still short of a minute when its five minutes end, it stays down a second
// more. The pump then goes to the others first, which gives the rest time to finish.
pub fn Controller.gives_up_place_in_line(self, group: Group, readings: Readings) -> Bool {
  @can_stay_down(group, readings)
    and @mode is :alternating
    and not @is_scheduled_to_rest(group)
    and @relief.is_partway_through_rest(group)
}

// The group is down already, and it's safe to leave its partner with the load.
fn Controller.can_stay_down(self, group: Group, readings: Readings) -> Bool {
  if not @was_kept_down[Int(group)] { return false }
  needed = pressures.surely_carrying(@scale.assumed_load(group.region))
  readings.pressure(group.partner()) >= needed and not @leak_gauge.has_found_leak()
}

// A leak is measured only while its valve is closed, and a gash could be pumped and vented by turns
// all day. So the pump leaves a group alone for a second, if it would otherwise reach the gauge's
// limit before there's another chance.
pub fn Controller.is_due_to_be_measured(self, group: Group, readings: Readings) -> Bool {
  @mode is :alternating
    and not @is_scheduled_to_rest(group)
    and readings.pressure(group) > 0
    and @leak_gauge.unmeasured_seconds(group) + @seconds_with_no_chance_ahead()
      >= leak_gauge.max_unmeasured_seconds
}

// A group may be vented or flat all through its own five minutes. So if it isn't measured in the
// last second before them, its next chance is that second and those five minutes away.
fn Controller.seconds_with_no_chance_ahead(self) -> Int {
  is_last_chance = @cycle_second % half_cycle_seconds == half_cycle_seconds - 1
  if is_last_chance { 1 + half_cycle_seconds } else { 0 }
}

// ---- Alarms ----

// Whether an alarm's cause holds.
pub fn Controller.detects(self, cause: Cause, readings: Readings) -> Bool {
  match cause {
    :emergency => @mode is :emergency
    :power => not readings.has_power
    :idle => readings.is_occupied and @mode is :idle
    :sunk(region) => readings.is_occupied and @may_have_sunk(region, readings)
    :unrelieved(region) => @relief.region_seconds(region) >= max_unrelieved_seconds
    :leak(group) => @leak_gauge.rate(group) > 0
  }
}

fn Controller.may_have_sunk(self, region: Region, readings: Readings) -> Bool {
  needed = pressures.surely_carrying(@scale.assumed_load(region))
  readings.pressure(region.group(:a)) < needed and readings.pressure(region.group(:b)) < needed
}

// ---- A second's passing ----

// Takes note of a second that has passed with these valves.
pub fn Controller.finish_second(edit self, valves: Valves, before: Readings, after: Readings) {
  claim @follows(old self, valves, before, after)

  @was_kept_down = for_each_group(group => {
    @is_scheduled_to_rest(group) and (valves.is_venting(group) or @can_stay_down(group, before))
  })

  @scale.observe(valves.pumped, before, after)
  @leak_gauge.observe(valves, before, after, @mode is :alternating and before.has_power)
  @relief.record_second(for_each_group(group => @is_resting(group, after)))
  @pump.record(valves.pumped)
  @cycle_second = (@cycle_second + 1) % cycle_seconds
  @advance_mode(after)
}

fn Controller.advance_mode(edit self, readings: Readings) {
  match @mode {
    :idle | :alternating | :emergency => {}
    :nursing(seconds_left) if seconds_left > 1 => @mode = :nursing(seconds_left - 1)
    :nursing(_) => @mode = :alternating
    :packing => if readings.is_flat() { @mode = :idle }
    :testing(stage) => match stage.after_second(readings) {
      :running(next) => @mode = :testing(next)
      :finished(findings) => {
        @findings = findings
        @mode = :idle
      }
    }
  }
}

// A soft group is no relief unless its partner holds the sleeper clear of the bed frame.
fn Controller.is_resting(self, group: Group, readings: Readings) -> Bool {
  not readings.is_occupied
    or (readings.pressure(group) <= relief.soft_pressure and @is_firm(group.partner(), readings))
}

// ---- The terms that its claims are written in ----

spec fn Controller.is_low(self, group: Group, readings: Readings) -> Bool {
  @target(group.region) is some(target)
    and readings.pressure(group) < target - 3000
    and not @is_passed_over(group, readings)
}

// Whether the controller is as it should be after a second, given how it was before.
pub spec fn Controller.follows(
  self,
  earlier: Controller,
  valves: Valves,
  before: Readings,
  after: Readings,
) -> Bool {
  is_alternating = earlier.mode is :alternating and before.has_power
  @cycle_second == (earlier.cycle_second + 1) % 600
    and @pump == pump.after(earlier.pump, valves.pumped)
    and @scale == earlier.scale.after_second(valves.pumped, before, after)
    and (if valves.pumped is some(group) and before.pressure(group) == 0 {
      @scale.estimate(group.region) == scale.load_at_rate(group.region, after.pressure(group))
    })
    and @mode_follows(earlier, after)
    and (every group: Group {
      @leak_gauge.follows(earlier.leak_gauge, group, valves, before, after, is_alternating)
    })
    and (every group: Group { @relief_follows(earlier, group, after) })
    and (every group: Group {
      if @was_kept_down[Int(group)] {
        earlier.is_scheduled_to_rest(group)
          and (valves.is_venting(group) or earlier.stays_down_through_move(group, before))
      }
    })
}

// Time ends nursing mode, packing and leak tests. Only a test's end changes the findings.
spec fn Controller.mode_follows(self, earlier: Controller, after: Readings) -> Bool {
  if earlier.mode is :testing(stage) {
    return match stage.after_second(after) {
      :running(next) => @mode == :testing(next) and @findings == earlier.findings
      :finished(findings) => @mode is :idle and @findings == findings
    }
  }

  @findings == earlier.findings and match earlier.mode {
    :packing => @mode == (if after.is_flat() { :idle } else { :packing })
    :nursing(1) => @mode is :alternating
    :nursing(left) => @mode is :nursing(now_left) and now_left == left - 1
    else => @mode == earlier.mode
  }
}

// A second counts toward a rest only on an empty mattress, or beside a firm partner.
spec fn Controller.relief_follows(
  self,
  earlier: Controller,
  group: Group,
  after: Readings,
) -> Bool {
  rested = @relief.rest_seconds(group)
  is_weight_off = after.pressure(group) <= 5000 and @is_firm(group.partner(), after)
  (rested == 0 or not after.is_occupied or is_weight_off)
    and rested <= earlier.relief.rest_seconds(group) + 1
    and @relief.group_seconds(group)
      == (if rested == 60 { 0 } else { earlier.relief.group_seconds(group) + 1 })
}
