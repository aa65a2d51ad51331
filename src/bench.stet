// The workshop's bench: a mattress, its controller and a dummy, which move on a second at a time.
//
// The claims here are what README.md calls proved. Those on `Bench` hold at every moment, and those
// on `act`, `valves`, `run` and `run_second` say what a command or the passing of time does. Their
// terms are in bench_terms.stet, and the reasons that they hold are in proofs/.

part bench_terms
part proofs/leak_alarms
part proofs/leak_verdicts
part proofs/next_second
part proofs/packing
part proofs/pump_turns
part proofs/relief_counts
part proofs/spare_air
part proofs/weighing

import ./alarms { Alarm, Alarms, Cause, NoAlarm }
import ./controller { Command, Controller, Mode, Refusal }
import ./dummy { Degrees, Dummy, Kilograms }
import ./hardware { Readings, Valves }
import ./history { History, Second }
import ./layout { Group, Load, Pressure, Region, Side, for_each_group }
import ./leak_gauge { LeakGauge }
import ./leak_test
import ./mattress { Hole, Mattress, TooManyHoles }
import ./pump
import ./scale

pub type Bench {
  pub readonly dummy: Dummy = Dummy {},
  pub readonly mattress: Mattress = Mattress.new(),
  pub readonly controller: Controller = Controller.new(),
  pub readonly alarms: Alarms = Alarms.new(),
  pub readonly has_power: Bool = true,
  pub readonly seconds: Size = 0,  // since the simulation began
  history: ProofOnly<History> = proof_only(History {}),
}
  // ---- Letting air out and in ----
  // The cycle keeps to the bench's clock, so no action can restart it or hold it up.
  claim @controller.cycle_second == @seconds % 600
  // A group that has never had a hole is never taken to leak, so it can't cost its partner a rest.
  claim every group: Group {
    @history.of(group).ever_had_hole or @controller.leak_gauge.rate(group) == 0
  }
  // While the mattress alternates and has power, no group stays over 3 mmHg above its target for
  // ten minutes, wherever the air came from and whatever leaks.
  claim every group: Group { @seconds - @history.of(group).excess_began < 600 }
  // A group that needs air never waits more than 160 seconds for it.
  claim every group: Group { @seconds - @history.of(group).wait_began <= 160 }

  // ---- Loads and relief ----
  // The controller never takes a region's load to be more than 4 kg lighter than it is.
  claim every region: Region {
    @controller.scale.assumed_load(region) + 4000 >= @dummy.load(region)
  }
  // While the mattress alternates and has power, no region goes over 160 seconds without being
  // weighed, whatever leaks and however the dummy moves.
  claim every group: Group { @seconds - @history.of(group).unweighed_began <= 160 }
  // A region's time without relief is never less than the time since either of its groups last had
  // the weight off it for a full minute.
  claim every group: Group {
    @controller.relief.region_seconds(group.region) >= @seconds - @history.of(group).relieved_at
  }

  // ---- The leak test and packing ----
  // A leak test runs only on an empty mattress that has power.
  claim if @controller.mode is :testing(_) { @dummy.weight == 0 and @has_power }
  // A leak test blames every group that had a hole at any time while it was isolated.
  claim every group: Group {
    if @controller.findings is some(findings) and @history.of(group).had_hole_in_hold {
      findings[Int(group)].is_leaking()
    }
  }
  // A leak test never blames a group that had no hole while it ran.
  claim every group: Group {
    if @controller.findings is some(findings) and not @history.of(group).had_hole_in_test {
      not findings[Int(group)].is_leaking()
    }
  }
  // Only an empty mattress is ever packing.
  claim if @is_packing() { @dummy.weight == 0 }
  // Packing never outlasts 60 seconds with power, however those seconds are split up.
  claim if @is_packing() { 0 <= @history.packing_seconds < 60 }

  // ---- Alarms. The three lemmas at the end of this file follow from these. ----
  // An alarm is sounding or silenced just while its cause holds.
  claim every alarm: Alarm { @alarms.is_raised(alarm) == @has_cause(alarm.cause) }
  // A group that has had a hole through ten minutes of alternating with power is known to leak,
  // whatever else leaks.
  claim every group: Group {
    @seconds - @history.of(group).hole_began < 600 or @controller.leak_gauge.rate(group) > 0
  }
  // A silence runs from the latest ACK that found its alarm sounding.
  claim every alarm: Alarm { is_silence_accounted_for(@alarms, @history, @seconds, alarm) }

  // ---- What keeps those promises true. Each of these has its own file in proofs/. ----
  claim every group: Group { @snapshot().supports_spare_air(group) }
  claim every group: Group { @snapshot().supports_pump_turns(group) }
  claim every group: Group { @snapshot().supports_weighing(group) }
  claim every group: Group { @snapshot().supports_relief_counts(group) }
  claim every group: Group { @snapshot().supports_leak_verdicts(group) }
  claim every group: Group { @snapshot().supports_packing(group) }
  claim every group: Group { @snapshot().supports_leak_alarms(group) }

// What the workshop does to the mattress.
pub type Action =
  | weight(Kilograms)
  | backrest(Degrees)
  | power(is_on: Bool)
  | puncture(Group, Hole)
  | patch(Group)
  | press(Command)
  | acknowledge(Alarm)
  | acknowledge_all

pub fn Bench.new() -> Bench { Bench {} }

pub fn Bench.act(edit self, action: Action) fails Refusal | TooManyHoles | NoAlarm {
  // An action is refused only for the reasons in README.md, and then changes nothing.
  claim succeeds == (old self).allows(action)
  claim if fails { identical(self, old self) }

  // The dummy, the power and the holes are just as the workshop left them.
  claim @dummy.weight == (if action is :weight(weight) { weight } else { (old @dummy).weight })
  claim @dummy.backrest == (if action is :backrest(angle) { angle } else { (old @dummy).backrest })
  claim @has_power == (if action is :power(is_on) { is_on } else { old @has_power })
  claim every group: Group {
    spec holes = (old @mattress).holes_in(group)
    @mattress.holes_in(group) == match action {
      :puncture(target, hole) if target == group and succeeds => holes + hole
      :patch(target) if target == group => 0
      else => holes
    }
  }

  // Only a button changes the mode, except that a sleeper or a power cut abandons a leak test, and
  // a sleeper ends packing.
  claim match action {
    :press(:start | :reset) if succeeds => @controller.mode is :alternating
    :press(:nurse) if succeeds => @is_nursing_for(20 * 60)
    :press(:test) if succeeds => @has_just_begun_test()
    :press(:pack) if succeeds => @is_packing()
    :press(:cpr) => @is_in_emergency()
    :weight(weight) if weight > 0 and (old self).is_testing() => @controller.mode is :alternating
    :weight(weight) if weight > 0 and (old self).is_packing() => @controller.mode is :alternating
    :power(false) if (old self).is_testing() => @controller.mode is :idle
    else => @controller.mode == (old @controller).mode
  }

  // Findings stand until the next TEST.
  claim @controller.findings == (old @controller).findings or (action is :press(:test) and succeeds)

  // PACK leaves the load estimates alone.
  claim if action is :press(:pack) { identical(@controller.scale, (old @controller).scale) }

  // Nothing that's done in nursing mode puts off its end.
  claim if (old @controller).mode is :nursing(before) and @controller.mode is :nursing(after) {
    after == before
  }

  // Nor does anything put off the end of a leak test.
  claim if (old self).is_testing() and @is_testing() { @controller.mode == (old @controller).mode }

  // CPR is always obeyed, and nothing else opens the emergency valve.
  claim if action is :press(:cpr) { succeeds and @is_in_emergency() }
  claim if @is_in_emergency() { (old self).is_in_emergency() or action is :press(:cpr) }

  // Only RESET ends an emergency, and only once the mattress is flat.
  claim if (old self).is_in_emergency() and not @is_in_emergency() {
    action is :press(:reset) and @is_flat()
  }

  // An action takes no time, and air moves only as time passes.
  claim @seconds == old @seconds
  claim every group: Group { @mattress.air_in(group) == (old @mattress).air_in(group) }

  // An alarm leaves the list only if it has ended and is then acknowledged.
  claim every alarm: Alarm {
    if (old @alarms).state(alarm, @seconds) is some(state) and @alarms.entry(alarm) is none {
      state is :ended(_) and action.acknowledges(alarm)
    }
  }

  // An ACK does to its alarms what README.md says. Any other alarm only follows its cause.
  claim every alarm: Alarm {
    if action.acknowledges(alarm) {
      @alarms.has_acknowledged(old @alarms, alarm, @seconds)
    } else {
      @alarms.follows(old @alarms, alarm, @seconds)
    }
  }

  // The controller knows nothing of an ACK.
  claim if action is :acknowledge(_) | :acknowledge_all { identical(@controller, old @controller) }

  match action {
    :weight(weight) =>
      move_dummy(edit @dummy, Dummy { ..@dummy, weight }, @mattress, @has_power, edit @controller)
    :backrest(backrest) =>
      move_dummy(edit @dummy, Dummy { ..@dummy, backrest }, @mattress, @has_power, edit @controller)
    :power(is_on) => {
      @has_power = is_on
      if not is_on { @controller.notice_power_cut() }
    }
    :puncture(group, hole) => @mattress.puncture(group, hole)
    :patch(group) => @mattress.patch(group)
    :press(command) => {
      @controller.obey(command, @readings())
      @history = proof_only(@history.after_press(command))
    }
    :acknowledge(alarm) => @alarms.acknowledge(alarm, @seconds)
    :acknowledge_all => @alarms.acknowledge_all(@seconds)
  }

  @history = proof_only(
    @history.with_silences(@seconds, alarm => {
      action.acknowledges(alarm) and (old @alarms).is_sounding(alarm, @seconds)
    })
  )

  readings = read_sensors(@mattress, @dummy, @has_power)
  @alarms.check(@seconds, cause => @controller.detects(cause, readings))
}

// This takes the parts, since the alarms are out of date until the action is over.
fn move_dummy(
  edit dummy: Dummy,
  to: Dummy,
  cells: Mattress,
  has_power: Bool,
  edit controls: Controller,
) {
  claim if scale_fits((old controls).scale, cells, old dummy) {
    scale_fits(controls.scale, cells, to)
  }

  claim if controls.mode is :packing and to != old dummy { to.weight == 0 }
  claim if controls.mode is :testing(_) { controls.mode == (old controls).mode }
  claim dummy == to
  claim if to == old dummy {
    identical(controls, old controls)
  } else {
    controls.scale.fill is none
  }

  if to == dummy { return }
  before = read_sensors(cells, dummy, has_power)
  after = read_sensors(cells, to, has_power)
  spec earlier = controls.scale
  controls.notice_movement(before, after)
  prove if scale_fits(earlier, cells, dummy) { scale_fits(controls.scale, cells, to) } by {
    prove every group: Group {
      is_backed(controls.scale.least_air_in(group), cells.air_in(group))
    }

    prove every group: Group {
      now = controls.scale.assumed_load(group.region)
      if scale.accounts_for(now, controls.scale.least_air_in(group), after.pressure(group)) {
        is_close(now, to.load(group.region))
      }
    }
  }

  dummy = to
}

pub fn Bench.pressure(self, group: Group) -> Pressure {
  @mattress.pressure(group, @dummy.load(group.region))
}

// Whether the group could hold up its region's load by itself.
pub fn Bench.can_carry(self, group: Group) -> Bool {
  @pressure(group) >= mattress.carrying_pressure(@dummy.load(group.region))
}

pub fn Bench.is_bottomed_out(self, region: Region) -> Bool {
  not Side.all.any(side => @can_carry(region.group(side)))
}

// The part of its region's load that lies on this group. The firmer of the two takes more.
pub fn Bench.load_on(self, group: Group) -> Load {
  load = @dummy.load(group.region)
  total = @pressure(group) + @pressure(group.partner())
  if total == 0 { load / 2 } else { load * @pressure(group) / total }
}

fn Bench.readings(self) -> Readings { read_sensors(@mattress, @dummy, @has_power) }

// This takes the parts, since the bench's claims don't hold partway through a change.
fn read_sensors(cells: Mattress, dummy: Dummy, has_power: Bool) -> Readings {
  claim every group: Group {
    result.pressure(group) == cells.pressure(group, dummy.load(group.region))
  }

  Readings {
    pressures: for_each_group(group => cells.pressure(group, dummy.load(group.region))),
    is_occupied: dummy.is_present(),
    has_power,
  }
}

// How the valves are set for the next second.
pub fn Bench.valves(self) -> Valves {
  // Whatever the controller believes, a vented group's neighbors can carry the real dummy, unless
  // it's only shedding spare air. They're vented with it only in packing.
  claim every group: Group, neighbor: Group {
    if result.is_venting(group) and group.is_next_to(neighbor) {
      (@can_carry(neighbor) or @has_spare_air(group))
        and (@is_packing() or not result.is_venting(neighbor))
    }
  }

  // A group is vented just in its own five minutes, while it has spare air, or else its neighbors
  // are firm and no leak forbids it. But packing vents every group, while there's power.
  claim every group: Group { result.is_venting(group) == @should_vent(group) }

  // In a power cut the pump stops. A vented group is never pumped.
  claim if result.pumped is some(group) { @has_power and not result.is_venting(group) }

  claim every group: Group {
    if @is_being_measured(group) {
      result.is_closed(group)
    } else if @needs_air(group) and not @is_staying_down(group) {
      @controller.pump.is_fair_to(group, result.pumped)
    }
  }

  // The pump never runs while the mattress is packing.
  claim if @is_packing() { result.pumped is none }

  // A leak test isolates every group.
  claim if @controller.mode is :testing(:holding(_, _)) { result.pumped is none }

  claim result.is_dumping == @is_in_emergency()

  @controller.valves(@readings())
}

pub fn Bench.run(edit self, seconds: Size) {
  claim @seconds == old @seconds + seconds

  // Nursing mode counts down by the second and gives way to alternation, within 20 minutes.
  claim if (old @controller).mode is :nursing(left) { @is_nursing_for(left - seconds) }
  claim if seconds >= 20 * 60 { @controller.mode is not :nursing(_) }

  // A leak test that's left alone has its findings within 20 minutes.
  claim if (old @controller).mode is :testing(stage) {
    @ends_test_within(stage.longest_left() - seconds)
  }

  claim if (old self).is_testing() and seconds >= 20 * 60 { @has_finished_test() }

  // If it's left alone from its start, it blames the punctured groups and no others.
  claim every group: Group {
    if (old self).has_just_begun_test() and @controller.findings is some(findings) {
      findings[Int(group)].is_leaking() == @mattress.is_punctured(group)
    }
  }

  // Packing that's left alone with power leaves the mattress flat and idle within 60 seconds.
  claim if (old self).is_packing() and @has_power and seconds >= 60 { @is_packed() }

  // Time neither starts nor ends an emergency, and 14 seconds of one empty the mattress.
  claim @is_in_emergency() == (old self).is_in_emergency()
  claim if @is_in_emergency() and seconds >= 14 { @is_flat() }

  // That's so however those seconds are split up, since each one lets out its share.
  claim every group: Group {
    if @is_in_emergency() {
      @mattress.air_in(group) <= max((old @mattress).air_in(group) - 8000 * seconds, 0)
    }
  }

  // Otherwise, however long a power cut lasts, a group loses just what its holes let out.
  claim every group: Group {
    if not @has_power and not @is_in_emergency() {
      @mattress.air_in(group) == (old @mattress).air_if_sealed(group, seconds)
    }
  }

  // So an unpunctured group keeps the air that it had.
  claim every group: Group {
    if not @has_power and not @is_in_emergency() and not @mattress.is_punctured(group) {
      @mattress.air_in(group) == (old @mattress).air_in(group)
    }
  }

  // Time takes no alarm off the list, and neither starts a silence nor lengthens one.
  claim every alarm: Alarm { @alarms.keeps(old @alarms, alarm) }

  for second in 0..seconds {
    invariant every alarm: Alarm { @alarms.keeps(old @alarms, alarm) }
    invariant if @controller.mode is :nursing(left) { left <= 20 * 60 - second }
    invariant if (old self).is_packing() and @has_power {
      @is_packed() or (@is_packing() and @history.packing_seconds >= second)
    }

    // Each second brings a leak test's end nearer.
    invariant if (old @controller).mode is :testing(stage) {
      @ends_test_within(stage.longest_left() - second)
    }

    invariant every group: Group {
      if @is_in_emergency() {
        @mattress.air_in(group) <= max((old @mattress).air_in(group) - 8000 * second, 0)
      }
    }

    invariant every group: Group {
      if (old self).has_just_begun_test() { @test_agrees_with_holes(group) }
    }

    @run_second()
  }
}

// Like `run`, but stops as soon as any alarm is sounding. Returns the seconds that passed.
pub fn Bench.run_until_alarm(edit self, seconds: Size) -> Size {
  claim result <= seconds and @seconds == old @seconds + result
  claim result == seconds or @alarms.is_any_sounding(@seconds)
  claim every alarm: Alarm { @alarms.keeps(old @alarms, alarm) }

  // It never passes a second that begins with an alarm sounding.
  claim Bench.run.calls.size == result
  claim before Bench.run(bench, step) {
    step == 1 and not bench.alarms.is_any_sounding(bench.seconds)
  }

  for passed in 0..seconds {
    if @alarms.is_any_sounding(@seconds) { return passed }
    @run(1)
  }

  seconds
}

fn Bench.run_second(edit self) {
  claim @seconds == old @seconds + 1
  claim mode_follows((old @controller).mode, @controller.mode)
  claim every group: Group { @mattress.holes_in(group) == (old @mattress).holes_in(group) }
  claim every alarm: Alarm { @alarms.follows(old @alarms, alarm, @seconds) }

  // The air goes where the valves send it.
  claim every group: Group {
    spec air = @mattress.air_in(group)
    spec left = (old self).air_left_by_holes(group)
    if @is_in_emergency() {
      air == max(left - 8000, 0)
    } else if not @has_power {
      air == left
    } else if (old self).valves().is_venting(group) {
      air <= max(left - 100, 0)
    } else {
      air >= left
    }
  }

  // Outside an emergency, a group loses more than its holes let out only if its neighbors can carry
  // the load, or it had spare air and can still carry its own. They aren't let down with it, except
  // in packing.
  claim every group: Group, neighbor: Group {
    if @lost_air_by_vent(old self, group) and group.is_next_to(neighbor) {
      ((old self).can_carry(neighbor) or ((old self).has_spare_air(group) and @can_carry(group)))
        and ((old self).is_packing() or not @lost_air_by_vent(old self, neighbor))
    }
  }

  // As soon as a flat group gets air, its region's estimate is right to within 200 g. No movement
  // or leak can prevent that, so no error outlasts it.
  claim every group: Group {
    if (old @mattress).air_in(group) == 0 and @mattress.air_in(group) > 0 {
      @is_weighed_within(group.region, 200)
    }
  }

  // The first estimate of a region that had none is within 3 kg, even if it wasn't quite flat.
  claim every group: Group {
    if (old @controller).scale.estimate(group.region) is none {
      @controller.scale.estimate(group.region) is none or @is_weighed_within(group.region, 3000)
    }
  }

  // A group's time without relief keeps growing, unless the weight really is off it.
  claim every group: Group {
    @controller.relief.group_seconds(group) == (old @controller).relief.group_seconds(group) + 1
      or @dummy.weight == 0
      or (@pressure(group) <= 5000 and @can_carry(group.partner()))
  }

  // Time ends a leak test only with its findings, which it changes in no other way.
  claim if (old self).is_testing() { @is_testing() or @has_finished_test() }
  claim if not (old self).is_testing() { @controller.findings == (old @controller).findings }
  claim every group: Group {
    if (old self).test_agrees_with_holes(group) { @test_agrees_with_holes(group) }
  }

  // Packing ends with the first second that leaves every group flat, and the mattress stays so.
  claim if (old self).is_packing() { @is_packing() == not @is_flat() }
  claim if (old self).is_packed() { @is_packed() }
  claim if (old self).is_packing() and @has_power {
    @history.packing_seconds == (old @history).packing_seconds + 1
  }

  // It leaves the load estimates alone.
  claim every region: Region {
    if (old self).is_packing() {
      @controller.scale.estimate(region) == (old @controller).scale.estimate(region)
    }
  }

  before = @readings()
  valves = @valves()
  @mattress.run_second(valves, @dummy)
  after = read_sensors(@mattress, @dummy, @has_power)
  @controller.finish_second(valves, before, after)
  @seconds += 1
  @alarms.check(@seconds, cause => @controller.detects(cause, after))

  // The rest never runs. It notes what happened, and says why the claims hold.
  @history = proof_only(@history.after((old self).second_ending_with(@mattress, @controller.scale)))
  proof {
    // The controller's sensors show it the true causes of the alarms.
    prove every alarm: Alarm {
      @controller.detects(alarm.cause, after) == @has_cause(alarm.cause)
    }

    // Every other subject has a lemma in proofs/.
    spec now = @snapshot()
    prove (old self).leads_to(now)
    mode_stays_on_course(old self, now)
    shedding_stays_on_course(old self, now)
    turns_stay_on_course(old self, now)
    weighing_stays_on_course(old self, now)
    relief_stays_on_course(old self, now)
    test_stays_on_course(old self, now)
    packing_stays_on_course(old self, now)
    measuring_stays_on_course(old self, now)
  }
}

// Whenever a region is really on the bed frame, its alarm is sounding or silenced.
pub proof fn sinking_raises_alarm(bench: Bench, region: Region) {
  require bench.is_bottomed_out(region)
  claim bench.alarms.state(sunk_alarm(region), bench.seconds) is some(:sounding | :silenced(_))

  prove sunk_alarm(region).cause == :sunk(region)
}

// After ten minutes of alternating with power, a hole that was there throughout has its alarm.
pub proof fn holes_raise_alarms(bench: Bench, group: Group, alarm: Alarm) {
  require bench.seconds - bench.history.of(group).hole_began >= 600
  require alarm.cause == :leak(group)
  claim bench.alarms.state(alarm, bench.seconds) is some(:sounding | :silenced(_))
}

// An alarm whose cause holds is silent only within 600 seconds of an ACK that found it sounding.
pub proof fn silence_is_brief(bench: Bench, alarm: Alarm) {
  require bench.has_cause(alarm.cause)
  claim bench.alarms.state(alarm, bench.seconds) is some(:sounding)
    or (bench.history.last_silenced(alarm) is some(at) and 0 <= bench.seconds - at < 600)
}
