// Why a second's passing keeps a leak test on course for the right verdicts. This applies the
// lemma in leak_test.stet to the bench's air and pump.

part of bench

// A group that has had a hole while it was isolated has lost air, and is blamed at the end.
spec fn Bench.will_find_hole(self, group: Group) -> Bool {
  :testing(stage) = @controller.mode else return true
  had_hole = @history.of(group).had_hole_in_hold
    or (stage is :holding(_, _) and @mattress.is_punctured(group))

  match stage.after_second(@next_readings()) {
    :running(next) => next.shows_leak(group, @next_mattress().air_in(group), had_hole)
    :finished(findings) => not had_hole or findings[Int(group)].is_leaking()
  }
}

// A group that has had no hole goes on keeping up, and passes at the end.
spec fn Bench.will_pass_sound_group(self, group: Group) -> Bool {
  :testing(stage) = @controller.mode else return true
  if @history.of(group).had_hole_in_test or @mattress.is_punctured(group) { return true }

  match stage.after_second(@next_readings()) {
    :running(next) => next.is_keeping_up(group, @next_mattress().air_in(group), @next_lag(group))
    :finished(findings) => not findings[Int(group)].is_leaking()
  }
}

proof fn test_stays_on_course(bench: Bench, group: Group) {
  claim bench.will_find_hole(group)
  claim bench.will_pass_sound_group(group)

  if bench.controller.mode is :testing(stage) {
    spec readings = bench.next_readings()
    spec before = bench.mattress.air_in(group)
    spec air = bench.next_mattress().air_in(group)
    spec lag = bench.controller.pump.lag(group)
    spec seen = bench.history.of(group)
    spec has_hole = bench.mattress.is_punctured(group)

    // The mattress is empty, so a group's pressure is its air.
    prove bench.pressure(group) == before and readings.pressure(group) == air

    // An isolated group loses what its holes let out, and no more.
    prove if stage is :holding(_, _) { air == bench.air_left_by_holes(group) }

    // Until then, a low group gets its share of the pump.
    prove if stage is :filling(_) and before < 57_000 {
      air - bench.air_left_by_holes(group) >= 125 * (1 + bench.next_lag(group) - lag)
    } by {
      prove bench.needs_air(group)
    }

    if not seen.had_hole_in_test and not has_hole {
      // With no hole it keeps all of that share, which fills it before the time runs out.
      leak_test.sound_group_passes(stage, readings, group, before, lag, bench.next_lag(group))
    }
  }
}

spec fn Bench.next_lag(self, group: Group) -> Int { @next_pump().lag(group) }
