// The workshop's bench: a mattress, its controller and a dummy, which move on a second at a time.

part bench_terms
part proofs/leak_alarms
part proofs/leak_verdicts
part proofs/next_second
part proofs/packing
part proofs/pump_turns
part proofs/relief_counts
part proofs/spare_air
part proofs/weighing

import ./alarms { Alarm, Alarms, Cause, NoAlarm }
import ./controller { Command, Controller, Mode, Refusal }
import ./dummy { Degrees, Dummy, Kilograms }
import ./hardware { Readings, Valves }
import ./history { History, Second }
import ./layout { Group, Load, Pressure, Region, Side, for_each_group }
import ./leak_gauge { LeakGauge }
import ./leak_test
import ./mattress { Hole, Mattress, TooManyHoles }
import ./pump
import ./relief { Relief }
import ./scale

pub type Bench {
  pub readonly dummy: Dummy = Dummy {},
  pub readonly mattress: Mattress = Mattress.new(),
  pub readonly controller: Controller = Controller.new(),
  pub readonly alarms: Alarms = Alarms.new(),
  pub readonly has_power: Bool = true,
  pub readonly seconds: Size = 0,  // since the simulation began
  history: ProofOnly<History> = proof_only(History {}),
}
  // The controller never takes a region's load to be more than 4 kg lighter than it is.
  claim every region: Region {
    @controller.scale.assumed_load(region) + 4000 >= @dummy.load(region)
  }
  // That's because a movement keeps the error's proportion, a fill that's being timed began under
  // the load that's there now, and a group has about the air that the scale counts on.
  claim every region: Region {
    is_close(@controller.scale.assumed_load(region), @dummy.load(region))
  }
  claim if @controller.scale.fill is some(fill) {
    fill.first_rise >= 1000 + @dummy.load(fill.group.region) / 200
  }
  claim every group: Group {
    is_backed(@controller.scale.least_air_in(group), @mattress.air_in(group))
  }
  // While the mattress alternates and has power, no region goes over 160 seconds without being
  // weighed, whatever leaks and however the dummy moves.
  claim every group: Group { @seconds - @history.of(group).unweighed_began <= 160 }
  // That's because an unweighed region is nearly flat, and so is waiting for the pump. No fill is
  // being timed on it, since a fill's first second gives an estimate.
  claim if @controller.scale.fill is some(fill) {
    @controller.scale.estimate(fill.group.region) is not none
  }
  claim every group: Group {
    @controller.scale.estimate(group.region) is not none or @mattress.air_in(group) < 50
  }
  claim every group: Group {
    @history.of(group).wait_began <= @history.of(group).unweighed_began <= @seconds
  }
  // The cycle keeps to the bench's clock, so no action can restart it or hold it up.
  claim @controller.cycle_second == @seconds % 600
  // A leak test runs only on an empty mattress that has power.
  claim if @controller.mode is :testing(_) { @dummy.weight == 0 and @has_power }
  // Only an empty mattress is ever packing.
  claim if @is_packing() { @dummy.weight == 0 }
  // Packing never outlasts 60 seconds with power, however those seconds are split up.
  claim if @is_packing() { 0 <= @history.packing_seconds < 60 }
  // That's because every group is vented in each of them.
  claim every group: Group {
    if @is_packing() {
      @mattress.air_in(group) <= most_air_after(@history.packing_seconds)
    }
  }
  // A region's time without relief is never less than the time since either of its groups last had
  // the weight off it for a full minute.
  claim every group: Group {
    @controller.relief.region_seconds(group.region) >= @seconds - @history.of(group).relieved_at
  }
  // That's because each group's own counts err on the safe side.
  claim every group: Group {
    errs_on_safe_side(@controller.relief, @history, @seconds, group)
  }
  // A group that needs air never waits more than 160 seconds for it.
  claim every group: Group { @seconds - @history.of(group).wait_began <= 160 }
  // That's because its turn comes nearer with every second that it waits. It misses a turn, to be
  // measured or to finish its rest, only if it hasn't been waiting.
  claim every group: Group {
    @seconds - @history.of(group).wait_began + @controller.pump.longest_wait(group) <= 160
  }
  claim every group: Group {
    @controller.leak_gauge.unmeasured_seconds(group) == 0
      or @mattress.air_in(group) == 0
      or @history.of(group).wait_began == @seconds
  }
  claim every group: Group {
    if @controller.is_let_down[Int(group)] {
      @history.of(group).wait_began == @seconds and is_own_time(group, @seconds + 599)
    }
  }
  // While the mattress alternates and has power, no group stays over 3 mmHg above its target for
  // ten minutes, wherever the air came from and whatever leaks.
  claim every group: Group { @seconds - @history.of(group).excess_began < 600 }
  // That's because it gains no air meanwhile, and sheds some in each second of its five minutes.
  claim every group: Group {
    sheds_in_time(group, @mattress.air_in(group), @history.of(group).excess_began, @seconds)
  }
  // A group that has never had a hole is never taken to leak, so it can't cost its partner a rest.
  claim every group: Group {
    @history.of(group).ever_had_hole or @controller.leak_gauge.rate(group) == 0
  }
  // A group that has had a hole through ten minutes of alternating with power is known to leak,
  // whatever else leaks. `holes_raise_alarms` follows from this.
  claim every group: Group {
    @seconds - @history.of(group).hole_began < 600 or @controller.leak_gauge.rate(group) > 0
  }
  // That's because it gets air early in the other side's five minutes, and its valve is then
  // closed.
  claim every group: Group {
    @controller.leak_gauge.rate(group) > 0
      or is_measured_in_time(
        group,
        @seconds - @history.of(group).hole_began,
        @mattress.air_in(group),
        @controller.leak_gauge.unmeasured_seconds(group),
        @controller.pump.longest_wait(group),
        @seconds,
      )
  }
  // A leak test blames every group that had a hole at any time while it was isolated.
  claim every group: Group {
    if @controller.findings is some(findings) and @history.of(group).had_hole_in_hold {
      findings[Int(group)].is_leaking()
    }
  }
  // That's because a test starts with no findings, and an isolated group never regains air.
  claim if @controller.mode is :testing(_) { @controller.findings is none }
  claim every group: Group {
    if @controller.mode is :testing(stage) {
      stage.shows_leak(group, @mattress.air_in(group), @history.of(group).had_hole_in_hold)
    }
  }
  // A leak test never blames a group that had no hole while it ran.
  claim every group: Group {
    if @controller.findings is some(findings) and not @history.of(group).had_hole_in_test {
      not findings[Int(group)].is_leaking()
    }
  }
  // That's because such a group gets enough of the pump to fill, however badly the others leak.
  claim every group: Group {
    if @controller.mode is :testing(stage) and not @history.of(group).had_hole_in_test {
      stage.is_keeping_up(group, @mattress.air_in(group), @controller.pump.lag(group))
    }
  }
  // What an earlier test saw isn't held against a new one.
  claim every group: Group {
    if @has_just_begun_test() {
      not @history.of(group).had_hole_in_test and not @history.of(group).had_hole_in_hold
    }
  }
  // An alarm is sounding or silenced just while its cause holds.
  claim every alarm: Alarm { @alarms.is_raised(alarm) == @has_cause(alarm.cause) }
  // A silence runs from the latest ACK that found its alarm sounding. The rules that follow from
  // these two are `sinking_raises_alarm` and `silence_is_brief`.
  claim every alarm: Alarm { is_silence_accounted_for(@alarms, @history, @seconds, alarm) }

// What the workshop does to the mattress.
pub type Action =
  | weight(Kilograms)
  | backrest(Degrees)
  | power(is_on: Bool)
  | puncture(Group, Hole)
  | patch(Group)
  | press(Command)
  | acknowledge(Alarm)
  | acknowledge_all

pub fn Bench.new() -> Bench { Bench {} }

pub fn Bench.act(edit self, action: Action) fails Refusal | TooManyHoles | NoAlarm {
  // An action is refused only for the reasons in README.md, and then changes nothing.
  claim succeeds == (old self).allows(action)
  claim if fails { identical(self, old self) }

  // The dummy, the power and the holes are just as the workshop left them.
  claim @dummy.weight == (if action is :weight(weight) { weight } else { (old @dummy).weight })
  claim @dummy.backrest == (if action is :backrest(angle) { angle } else { (old @dummy).backrest })
  claim @has_power == (if action is :power(is_on) { is_on } else { old @has_power })
  claim every group: Group {
    spec holes = (old @mattress).holes_in(group)
    @mattress.holes_in(group) == match action {
      :puncture(target, hole) if target == group and succeeds => holes + hole
      :patch(target) if target == group => 0
      else => holes
    }
  }

  // Only a button changes the mode, except that a sleeper or a power cut abandons a leak test, and
  // a sleeper ends packing.
  claim match action {
    :press(:start | :reset) if succeeds => @controller.mode is :alternating
    :press(:nurse) if succeeds => @is_nursing_for(20 * 60)
    :press(:test) if succeeds => @has_just_begun_test()
    :press(:pack) if succeeds => @is_packing()
    :press(:cpr) => @is_in_emergency()
    :weight(weight) if weight > 0 and (old self).is_testing() => @controller.mode is :alternating
    :weight(weight) if weight > 0 and (old self).is_packing() => @controller.mode is :alternating
    :power(false) if (old self).is_testing() => @controller.mode is :idle
    else => @controller.mode == (old @controller).mode
  }

  // Findings stand until the next TEST.
  claim @controller.findings == (old @controller).findings or (action is :press(:test) and succeeds)

  // PACK leaves the load estimates alone.
  claim if action is :press(:pack) { identical(@controller.scale, (old @controller).scale) }

  // Nothing that's done in nursing mode puts off its end.
  claim if (old @controller).mode is :nursing(before) and @controller.mode is :nursing(after) {
    after == before
  }

  // Nor does anything put off the end of a leak test.
  claim if (old self).is_testing() and @is_testing() { @controller.mode == (old @controller).mode }

  // CPR is always obeyed, and nothing else opens the emergency valve.
  claim if action is :press(:cpr) { succeeds and @is_in_emergency() }
  claim if @is_in_emergency() { (old self).is_in_emergency() or action is :press(:cpr) }

  // Only RESET ends an emergency, and only once the mattress is flat.
  claim if (old self).is_in_emergency() and not @is_in_emergency() {
    action is :press(:reset) and @is_flat()
  }

  // An action takes no time, and air moves only as time passes.
  claim @seconds == old @seconds
  claim every group: Group { @mattress.air_in(group) == (old @mattress).air_in(group) }

  // An alarm leaves the list only if it has ended and is then acknowledged.
  claim every alarm: Alarm {
    if (old @alarms).state(alarm, @seconds) is some(state) and @alarms.entry(alarm) is none {
      state is :ended(_) and action.acknowledges(alarm)
    }
  }

  // An ACK does to its alarms what README.md says. Any other alarm only follows its cause.
  claim every alarm: Alarm {
    if action.acknowledges(alarm) {
      @alarms.has_acknowledged(old @alarms, alarm, @seconds)
    } else {
      @alarms.follows(old @alarms, alarm, @seconds)
    }
  }

  // The controller knows nothing of an ACK.
  claim if action is :acknowledge(_) | :acknowledge_all { identical(@controller, old @controller) }

  match action {
    :weight(weight) =>
      move_dummy(edit @dummy, Dummy { ..@dummy, weight }, @mattress, @has_power, edit @controller)
    :backrest(backrest) =>
      move_dummy(edit @dummy, Dummy { ..@dummy, backrest }, @mattress, @has_power, edit @controller)
    :power(is_on) => {
      @has_power = is_on
      if not is_on { @controller.notice_power_cut() }
    }
    :puncture(group, hole) => @mattress.puncture(group, hole)
    :patch(group) => @mattress.patch(group)
    :press(command) => {
      @controller.obey(command, @readings())
      @history = proof_only(@history.after_press(command))
    }
    :acknowledge(alarm) => @alarms.acknowledge(alarm, @seconds)
    :acknowledge_all => @alarms.acknowledge_all(@seconds)
  }

  @history = proof_only(
    @history.with_silences(@seconds, alarm => {
      action.acknowledges(alarm) and (old @alarms).is_sounding(alarm, @seconds)
    })
  )

  readings = read_sensors(@mattress, @dummy, @has_power)
  @alarms.check(@seconds, cause => @controller.detects(cause, readings))
}

// This takes the parts, since the alarms are out of date until the action is over.
fn move_dummy(
  edit dummy: Dummy,
  to: Dummy,
  cells: Mattress,
  has_power: Bool,
  edit controls: Controller,
) {
  claim if scale_fits((old controls).scale, cells, old dummy) {
    scale_fits(controls.scale, cells, to)
  }

  claim if controls.mode is :packing and to != old dummy { to.weight == 0 }
  claim dummy == to
  claim if to == old dummy {
    identical(controls, old controls)
  } else {
    controls.scale.fill is none
  }

  if to == dummy { return }
  before = read_sensors(cells, dummy, has_power)
  after = read_sensors(cells, to, has_power)
  spec earlier = controls.scale
  controls.notice_movement(before, after)
  prove if scale_fits(earlier, cells, dummy) { scale_fits(controls.scale, cells, to) } by {
    prove every group: Group {
      is_backed(controls.scale.least_air_in(group), cells.air_in(group))
    }

    prove every group: Group {
      now = controls.scale.assumed_load(group.region)
      if scale.accounts_for(now, controls.scale.least_air_in(group), after.pressure(group)) {
        is_close(now, to.load(group.region))
      }
    }
  }

  dummy = to
}

pub fn Bench.pressure(self, group: Group) -> Pressure {
  @mattress.pressure(group, @dummy.load(group.region))
}

// Whether the group could hold up its region's load by itself.
pub fn Bench.can_carry(self, group: Group) -> Bool {
  @pressure(group) >= mattress.carrying_pressure(@dummy.load(group.region))
}

pub fn Bench.is_bottomed_out(self, region: Region) -> Bool {
  not Side.all.any(side => @can_carry(region.group(side)))
}

// The part of its region's load that lies on this group. The firmer of the two takes more.
pub fn Bench.load_on(self, group: Group) -> Load {
  load = @dummy.load(group.region)
  total = @pressure(group) + @pressure(group.partner())
  if total == 0 { load / 2 } else { load * @pressure(group) / total }
}

fn Bench.readings(self) -> Readings { read_sensors(@mattress, @dummy, @has_power) }

// This takes the parts, since the bench's claims don't hold partway through a change.
fn read_sensors(cells: Mattress, dummy: Dummy, has_power: Bool) -> Readings {
  claim every group: Group {
    result.pressure(group) == cells.pressure(group, dummy.load(group.region))
  }

  Readings {
    pressures: for_each_group(group => cells.pressure(group, dummy.load(group.region))),
    is_occupied: dummy.is_present(),
    has_power,
  }
}

// How the valves are set for the next second.
pub fn Bench.valves(self) -> Valves {
  // Whatever the controller believes, a vented group's neighbors can carry the real dummy, unless
  // it's only shedding spare air. They're vented with it only in packing.
  claim every group: Group, neighbor: Group {
    if result.is_venting(group) and group.is_next_to(neighbor) {
      (@can_carry(neighbor) or @has_spare_air(group))
        and (@is_packing() or not result.is_venting(neighbor))
    }
  }

  // A group is vented just in its own five minutes, while it has spare air, or else its neighbors
  // are firm and no leak forbids it. But packing vents every group, while there's power.
  claim every group: Group { result.is_venting(group) == @should_vent(group) }

  // In a power cut the pump stops. A vented group is never pumped.
  claim if result.pumped is some(group) { @has_power and not result.is_venting(group) }

  claim every group: Group {
    if @is_being_measured(group) {
      result.is_closed(group)
    } else if @needs_air(group) and not @is_staying_down(group) {
      @controller.pump.is_fair_to(group, result.pumped)
    }
  }

  // The pump never runs while the mattress is packing.
  claim if @is_packing() { result.pumped is none }

  // A leak test isolates every group.
  claim if @controller.mode is :testing(:holding(_, _)) { result.pumped is none }

  claim result.is_dumping == @is_in_emergency()

  @controller.valves(@readings())
}

pub fn Bench.run(edit self, seconds: Size) {
  claim @seconds == old @seconds + seconds

  // Nursing mode counts down by the second and gives way to alternation, within 20 minutes.
  claim if (old @controller).mode is :nursing(left) { @is_nursing_for(left - seconds) }
  claim if seconds >= 20 * 60 { @controller.mode is not :nursing(_) }

  // A leak test that's left alone has its findings within 20 minutes.
  claim if (old @controller).mode is :testing(stage) {
    @ends_test_within(stage.longest_left() - seconds)
  }

  claim if (old self).is_testing() and seconds >= 20 * 60 { @has_finished_test() }

  // If it's left alone from its start, it blames the punctured groups and no others.
  claim every group: Group {
    if (old self).has_just_begun_test() and @controller.findings is some(findings) {
      findings[Int(group)].is_leaking() == @mattress.is_punctured(group)
    }
  }

  // Packing that's left alone with power leaves the mattress flat and idle within 60 seconds.
  claim if (old self).is_packing() and @has_power and seconds >= 60 { @is_packed() }

  // Time neither starts nor ends an emergency, and 14 seconds of one empty the mattress.
  claim @is_in_emergency() == (old self).is_in_emergency()
  claim if @is_in_emergency() and seconds >= 14 { @is_flat() }

  // That's so however those seconds are split up, since each one lets out its share.
  claim every group: Group {
    if @is_in_emergency() {
      @mattress.air_in(group) <= max((old @mattress).air_in(group) - 8000 * seconds, 0)
    }
  }

  // Otherwise, however long a power cut lasts, a group loses just what its holes let out.
  claim every group: Group {
    if not @has_power and not @is_in_emergency() {
      @mattress.air_in(group) == (old @mattress).air_if_sealed(group, seconds)
    }
  }

  // So an unpunctured group keeps the air that it had.
  claim every group: Group {
    if not @has_power and not @is_in_emergency() and not @mattress.is_punctured(group) {
      @mattress.air_in(group) == (old @mattress).air_in(group)
    }
  }

  // Time takes no alarm off the list, and neither starts a silence nor lengthens one.
  claim every alarm: Alarm { @alarms.keeps(old @alarms, alarm) }

  for second in 0..seconds {
    invariant every alarm: Alarm { @alarms.keeps(old @alarms, alarm) }
    invariant if @controller.mode is :nursing(left) { left <= 20 * 60 - second }
    invariant if (old self).is_packing() and @has_power {
      @is_packed() or (@is_packing() and @history.packing_seconds >= second)
    }

    invariant if (old @controller).mode is :testing(stage) {
      @ends_test_within(stage.longest_left() - second)
    }

    invariant every group: Group {
      if @is_in_emergency() {
        @mattress.air_in(group) <= max((old @mattress).air_in(group) - 8000 * second, 0)
      }
    }

    invariant every group: Group {
      if (old self).has_just_begun_test() { @test_agrees_with_holes(group) }
    }

    @run_second()
  }
}

// Like `run`, but stops as soon as any alarm is sounding. Returns the seconds that passed.
pub fn Bench.run_until_alarm(edit self, seconds: Size) -> Size {
  claim result <= seconds and @seconds == old @seconds + result
  claim result == seconds or @alarms.is_any_sounding(@seconds)
  claim every alarm: Alarm { @alarms.keeps(old @alarms, alarm) }

  // It never passes a second that begins with an alarm sounding.
  claim Bench.run.calls.size == result
  claim before Bench.run(bench, step) {
    step == 1 and not bench.alarms.is_any_sounding(bench.seconds)
  }

  for passed in 0..seconds {
    if @alarms.is_any_sounding(@seconds) { return passed }
    @run(1)
  }

  seconds
}

fn Bench.run_second(edit self) {
  claim @seconds == old @seconds + 1
  claim mode_follows((old @controller).mode, @controller.mode)
  claim if (old self).is_testing() { @is_testing() or @has_finished_test() }
  claim if not (old self).is_testing() { @controller.findings == (old @controller).findings }

  claim every group: Group { @mattress.holes_in(group) == (old @mattress).holes_in(group) }

  claim every alarm: Alarm { @alarms.follows(old @alarms, alarm, @seconds) }

  // Packing ends with the first second that leaves every group flat, and the mattress stays so.
  claim if (old self).is_packing() { @is_packing() == not @is_flat() }
  claim if (old self).is_packed() { @is_packed() }
  claim if (old self).is_packing() and @has_power {
    @history.packing_seconds == (old @history).packing_seconds + 1
  }

  // It leaves the load estimates alone.
  claim every region: Region {
    if (old self).is_packing() {
      @controller.scale.estimate(region) == (old @controller).scale.estimate(region)
    }
  }

  claim every group: Group {
    if (old self).test_agrees_with_holes(group) { @test_agrees_with_holes(group) }
  }

  // The air goes where the valves send it.
  claim every group: Group {
    spec air = @mattress.air_in(group)
    spec left = (old self).air_left_by_holes(group)
    if @is_in_emergency() {
      air == max(left - 8000, 0)
    } else if not @has_power {
      air == left
    } else if (old self).valves().is_venting(group) {
      air <= max(left - 100, 0)
    } else {
      air >= left
    }
  }

  // Outside an emergency, a group loses more than its holes let out only if its neighbors can carry
  // the load, or it had spare air and can still carry its own. They aren't let down with it, except
  // in packing.
  claim every group: Group, neighbor: Group {
    if @was_let_down(old self, group) and group.is_next_to(neighbor) {
      ((old self).can_carry(neighbor) or ((old self).has_spare_air(group) and @can_carry(group)))
        and ((old self).is_packing() or not @was_let_down(old self, neighbor))
    }
  }

  // As soon as a flat group gets air, its region's estimate is right to within 200 g. No movement
  // or leak can prevent that, so no error outlasts it.
  claim every group: Group {
    if (old @mattress).air_in(group) == 0 and @mattress.air_in(group) > 0 {
      @controller.scale.estimate(group.region) is some(estimate)
        and (estimate - @dummy.load(group.region)).abs() <= 200
    }
  }

  // The first estimate of a region that had none is within 3 kg, even if it wasn't quite flat.
  claim every group: Group {
    if (old @controller).scale.estimate(group.region) is none
        and @controller.scale.estimate(group.region) is some(estimate) {
      (estimate - @dummy.load(group.region)).abs() <= 3000
    }
  }

  // A group's time without relief keeps growing, unless the weight really is off it.
  claim every group: Group {
    @controller.relief.group_seconds(group) == (old @controller).relief.group_seconds(group) + 1
      or @dummy.weight == 0
      or (@pressure(group) <= 5000 and @can_carry(group.partner()))
  }

  prove every group: Group { @will_find_hole(group) and @will_pass_sound_group(group) } by {
    test_stays_on_course(self, group)
  }

  prove every group: Group { @will_shed_in_time(group) } by {
    shedding_stays_on_course(self, group)
  }

  prove every group: Group { @will_keep_enough(group) } by { shedding_leaves_enough(self, group) }
  prove every group: Group { @will_pack_in_time(group) } by { packing_stays_on_course(self, group) }
  prove every group: Group { @will_near_its_turn(group) } by { turn_comes_nearer(self, group) }

  prove every group: Group {
    if @is_staying_down(group) and is_own_time(group, @seconds) { not @needs_air(group) }
  } by {
    staying_down_is_no_wait(self, group)
  }

  prove every region: Region { @will_stay_close(region) } by { weighing_stays_close(self, region) }
  prove every group: Group { @will_stay_backed(group) } by { air_stays_backed(self, group) }
  prove every group: Group { @will_be_weighed_or_wait(group) } by {
    unweighed_group_waits(self, group)
  }

  spec needed_air = for_each_group(group => @needs_air(group))
  spec had_spare_air = for_each_group(group => @has_spare_air(group))
  before = @readings()
  valves = @valves()
  @mattress.run_second(valves, @dummy)
  after = read_sensors(@mattress, @dummy, @has_power)
  prove if valves.pumped is some(group) and before.pressure(group) == 0 {
    after.pressure(group) == 1000 + @dummy.load(group.region) / 200
  }

  prove every group: Group {
    (old @mattress).is_punctured(group) or not leak_gauge.shows_leak(group, valves, before, after)
  }

  @controller.finish_second(valves, before, after)

  // This ties the leak test's lemma to the state that the second really left.
  prove every group: Group {
    if @controller.mode is :testing(stage)
        and not @history.of(group).had_hole_in_test
        and not (old @mattress).is_punctured(group) {
      stage.is_keeping_up(group, @mattress.air_in(group), @controller.pump.lag(group))
    }
  }

  // These three steps keep the search for the claims on the mode and on weighing short.
  prove mode_follows((old @controller).mode, @controller.mode)
  prove every group: Group {
    if (old @mattress).air_in(group) == 0 and @mattress.air_in(group) > 0 {
      valves.pumped == group and before.pressure(group) == 0
    }
  }

  prove if @controller.scale.fill is some(fill) {
    fill.first_rise >= 1000 + @dummy.load(fill.group.region) / 200
  }

  prove @controller.scale == (old self).next_scale()
  prove every region: Region {
    is_close(@controller.scale.assumed_load(region), @dummy.load(region))
  }

  prove every group: Group {
    @controller.relief.rest_seconds(group) == 0
      or @dummy.weight == 0
      or (after.pressure(group) <= 5000
        and after.pressure(group.partner())
          >= mattress.carrying_pressure(@dummy.load(group.region)))
  }

  @seconds += 1
  spec second = Second {
    ended_at: @seconds,
    mode: (old @controller).mode,
    has_power: @has_power,
    dummy: @dummy,
    before: old @mattress,
    after: @mattress,
    needed_air,
    had_spare_air,
    is_weighed: for_each_group(group => @controller.scale.estimate(group.region) is not none),
  }

  prove every group: Group {
    @controller.relief.rest_seconds(group) == 0 or second.is_weight_off(group)
  }

  prove every group: Group {
    errs_on_safe_side(@controller.relief, @history.after(second), @seconds, group)
  } by {
    counts_stay_safe((old @controller).relief, @controller.relief, @history, second, group)
  }

  prove every group: Group {
    if second.was_kept_waiting(group) {
      @controller.pump.longest_wait(group) < (old self).wait_allowed(group)
    }
  }

  prove every group: Group {
    (old self).will_measure_in_time(@controller.leak_gauge, group)
      and (old self).will_measure_if_waiting(@controller.leak_gauge, group)
  } by {
    measuring_stays_on_course(old self, @controller.leak_gauge, group)
  }

  prove every group: Group {
    second.is_weighed[Int(group)] or not second.was_alternating() or second.was_kept_waiting(group)
  } by {
    unfold (old self).will_be_weighed_or_wait(group)
  }

  prove every group: Group {
    if @controller.is_let_down[Int(group)] {
      not second.was_kept_waiting(group) and is_own_time(group, @seconds + 599)
    }
  }

  @history = proof_only(@history.after(second))
  @alarms.check(@seconds, cause => @controller.detects(cause, after))
}

// Whenever a region is really on the bed frame, its alarm is sounding or silenced.
pub proof fn sinking_raises_alarm(bench: Bench, region: Region) {
  require bench.is_bottomed_out(region)
  claim bench.alarms.state(sunk_alarm(region), bench.seconds) is some(:sounding | :silenced(_))

  prove sunk_alarm(region).cause == :sunk(region)
}

// After ten minutes of alternating with power, a hole that was there throughout has its alarm.
pub proof fn holes_raise_alarms(bench: Bench, group: Group, alarm: Alarm) {
  require bench.seconds - bench.history.of(group).hole_began >= 600
  require alarm.cause == :leak(group)
  claim bench.alarms.state(alarm, bench.seconds) is some(:sounding | :silenced(_))
}

// An alarm whose cause holds is silent only within 600 seconds of an ACK that found it sounding.
pub proof fn silence_is_brief(bench: Bench, alarm: Alarm) {
  require bench.has_cause(alarm.cause)
  claim bench.alarms.state(alarm, bench.seconds) is some(:sounding)
    or (bench.history.last_silenced(alarm) is some(at) and 0 <= bench.seconds - at < 600)
}
