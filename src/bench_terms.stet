// The terms that the bench's claims are written in. None of this runs. The figures come from
// README.md and NOTES.md, so that a slip in the controller's constants can't move them.

part of bench

// ---- Modes ----

// A mattress in that mode doesn't really alternate unless it has power.
spec fn Bench.is_alternating(self) -> Bool { @controller.mode is :alternating and @has_power }

spec fn Bench.is_in_emergency(self) -> Bool { @controller.mode is :emergency }

spec fn Bench.is_testing(self) -> Bool { @controller.mode is :testing(_) }

spec fn Bench.is_packing(self) -> Bool { @controller.mode is :packing }

spec fn Bench.is_packed(self) -> Bool { @controller.mode is :idle and @is_flat() }

spec fn Bench.is_nursing_for(self, seconds: Int) -> Bool {
  if seconds <= 0 { return @controller.mode is :alternating }
  @controller.mode is :nursing(left) and left == seconds
}

// ---- Commands ----

spec fn Bench.allows(self, action: Action) -> Bool {
  is_panel_live = @has_power and not @is_in_emergency()
  match action {
    :weight(_) | :backrest(_) | :power(_) | :patch(_) | :press(:cpr) | :acknowledge_all => true
    :puncture(group, hole) => @mattress.holes_in(group) + hole <= 1000
    :press(:start) => is_panel_live
    :press(:nurse) => is_panel_live and @controller.mode is not :nursing(_)
    :press(:test) => is_panel_live and @dummy.weight == 0 and not @is_testing()
    :press(:pack) => is_panel_live and @dummy.weight == 0 and not @is_packing()
    :press(:reset) => @has_power and @is_in_emergency() and @is_flat()
    :acknowledge(alarm) => @alarms.entry(alarm) is not none
  }
}

spec fn Action.acknowledges(self, alarm: Alarm) -> Bool {
  self is :acknowledge_all or self == :acknowledge(alarm)
}

// ---- Letting air out ----

spec fn Bench.is_flat(self) -> Bool {
  every group: Group { @mattress.air_in(group) == 0 }
}

spec fn Bench.air_left_by_holes(self, group: Group) -> Int {
  mattress.left_by_holes(@mattress.air_in(group), @mattress.holes_in(group))
}

spec fn Bench.should_vent(self, group: Group) -> Bool {
  if @is_packing() { return @has_power }
  @is_due_to_rest(group)
    and (@has_spare_air(group) or (@has_firm_neighbors(group) and not @is_backing_up_leak(group)))
}

// It's the group's own five minutes, and the mattress has the power to act on that.
spec fn Bench.is_due_to_rest(self, group: Group) -> Bool {
  @is_alternating() and is_own_time(group, @seconds)
}

// The `a` groups rest in the first five minutes of every ten, and the `b` groups in the second.
spec fn is_own_time(group: Group, now: Int) -> Bool { (group.side is :a) == (now % 600 < 300) }

// The mattress alternates and has power, and the group is over 3 mmHg above its target.
spec fn Bench.has_spare_air(self, group: Group) -> Bool {
  opaque
  @is_alternating()
    and @pressure(group) > 24_000 + @controller.scale.assumed_load(group.region) * 2 / 5
}

spec fn Bench.has_firm_neighbors(self, group: Group) -> Bool {
  every other: Group {
    if group.is_next_to(other) {
      @pressure(other) >= 15_000 + @controller.scale.assumed_load(other.region) * 2 / 5
    }
  }
}

// Its partner leaks too fast to be left with the load.
spec fn Bench.is_backing_up_leak(self, group: Group) -> Bool {
  opaque
  load = @controller.scale.assumed_load(group.region)
  @controller.leak_gauge.rate(group.partner()) > 0
    and not @controller.leak_gauge.can_wait_for_pump(group.partner(), load)
}

// ---- Letting air in ----

// The group is over 3 mmHg below its target, and there's no reason not to fill it.
spec fn Bench.needs_air(self, group: Group) -> Bool {
  opaque
  target = @controller.target(group.region) else return false
  @pressure(group) < target - 3000
    and @has_power
    and not @should_vent(group)
    and not @may_wait(group)
}

// It's the group's own five minutes, no leak has been found, and its partner can carry both the
// real load and 4 kg more than the estimate.
spec fn Bench.may_wait(self, group: Group) -> Bool {
  opaque
  @is_due_to_rest(group)
    and not @controller.leak_gauge.has_found_leak()
    and @can_carry(group.partner())
    and @pressure(group.partner()) >= 1600 + @controller.scale.assumed_load(group.region) * 2 / 5
}

spec fn Bench.is_staying_down(self, group: Group) -> Bool {
  opaque
  @controller.stays_down_through_move(group, @readings())
    or @controller.gives_up_place_in_line(group, @readings())
}

spec fn Bench.is_being_measured(self, group: Group) -> Bool {
  opaque
  @controller.is_due_to_be_measured(group, @readings())
}

// ---- The leak test ----

spec fn Bench.has_just_begun_test(self) -> Bool {
  @controller.mode == :testing(leak_test.first_stage())
}

spec fn Bench.has_finished_test(self) -> Bool {
  @controller.mode is :idle and @controller.findings is not none
}

spec fn Bench.ends_test_within(self, seconds: Int) -> Bool {
  @has_finished_test() or (@controller.mode is :testing(stage) and stage.longest_left() <= seconds)
}

// Whether all that the latest test saw of the group fits the holes that it has now.
spec fn Bench.test_agrees_with_holes(self, group: Group) -> Bool {
  seen = @history.of(group)
  if not @mattress.is_punctured(group) { return not seen.had_hole_in_test }
  seen.had_hole_in_hold or @controller.findings is none
}

// ---- Alarms ----

spec fn Bench.has_cause(self, cause: Cause) -> Bool {
  opaque
  match cause {
    :emergency => @is_in_emergency()
    :power => not @has_power
    :idle => @dummy.weight > 0 and @controller.mode is :idle
    :sunk(region) => {
      needed = ((@controller.scale.estimate(region) else region.heaviest) + 4000) * 2 / 5
      @dummy.weight > 0
        and @pressure(region.group(:a)) < needed
        and @pressure(region.group(:b)) < needed
    }
    :unrelieved(region) => @controller.relief.region_seconds(region) >= 2700
    :leak(group) => @controller.leak_gauge.rate(group) > 0
  }
}

spec fn sunk_alarm(region: Region) -> Alarm {
  match region {
    :head => :sunk_head
    :back => :sunk_back
    :seat => :sunk_seat
    :legs => :sunk_legs
  }
}

spec fn is_silence_accounted_for(list: Alarms, seen: History, now: Size, alarm: Alarm) -> Bool {
  opaque
  began = list.entry(alarm)?.silenced_at else return true
  seen.last_silenced(alarm) == began and began <= now
}

// ---- A second's passing. `earlier` is the bench as it was a second before. ----

// What someone who watched the bench would have seen in a second that left these parts.
spec fn Bench.second_ending_with(self, cells: Mattress, weights: scale.Scale) -> Second {
  Second {
    ended_at: @seconds + 1,
    mode: @controller.mode,
    has_power: @has_power,
    dummy: @dummy,
    before: @mattress,
    after: cells,
    needed_air: for_each_group(group => @needs_air(group)),
    had_spare_air: for_each_group(group => @has_spare_air(group)),
    is_weighed: for_each_group(group => weights.estimate(group.region) is not none),
  }
}

// How a second's passing changes the mode.
spec fn mode_follows(before: Mode, after: Mode) -> Bool {
  match before {
    :idle | :alternating | :emergency => after == before
    :packing => after is :packing | :idle
    :nursing(1) => after is :alternating
    :nursing(left) => after is :nursing(now_left) and now_left == left - 1
    :testing(stage) => {
      after is :idle or (after is :testing(next) and next.longest_left() < stage.longest_left())
    }
  }
}

// The group lost more than its holes let out, and not through the emergency valve.
spec fn Bench.lost_air_by_vent(self, earlier: Bench, group: Group) -> Bool {
  @mattress.air_in(group) < earlier.air_left_by_holes(group) and not @is_in_emergency()
}

spec fn Bench.is_weighed_within(self, region: Region, grams: Int) -> Bool {
  estimate = @controller.scale.estimate(region) else return false
  (estimate - @dummy.load(region)).abs() <= grams
}
