// Why a second's passing keeps a leak test on course for the right verdicts. This applies the
// lemma in leak_test.stet to the bench's air and pump.

part of bench

// A test starts with no findings, and what an earlier one saw isn't held against it. An isolated
// group never regains air. One with no hole gets enough of the pump to fill, however badly the
// others leak.
spec fn Snapshot.supports_leak_verdicts(self, group: Group) -> Bool {
  :testing(stage) = @controller.mode else return true
  seen = @history.of(group)
  air = @mattress.air_in(group)
  @controller.findings is none
    and (if stage == leak_test.first_stage() {
      not seen.had_hole_in_test and not seen.had_hole_in_hold
    })
    and stage.shows_leak(group, air, seen.had_hole_in_hold)
    and (seen.had_hole_in_test or stage.is_keeping_up(group, air, @controller.pump.lag(group)))
}

// Whether the findings, if there are any, blame a group that had a hole while it was isolated and
// pass one that had no hole during the test.
spec fn Snapshot.has_right_verdict(self, group: Group) -> Bool {
  findings = @controller.findings else return true
  seen = @history.of(group)
  if findings[Int(group)].is_leaking() { seen.had_hole_in_test } else { not seen.had_hole_in_hold }
}

proof fn test_stays_on_course(bench: Bench, next: Snapshot) {
  require bench.leads_to(next)
  claim every group: Group {
    next.supports_leak_verdicts(group) and next.has_right_verdict(group)
  } by {
    test_keeps_pace(bench, next, group)
  }
}

proof fn test_keeps_pace(bench: Bench, next: Snapshot, group: Group) {
  require bench.leads_to(next)
  claim next.supports_leak_verdicts(group)
  claim next.has_right_verdict(group)

  if bench.controller.mode is :testing(stage) {
    spec readings = bench.next_readings()
    spec before = bench.mattress.air_in(group)
    spec air = bench.next_mattress().air_in(group)
    spec lag = bench.controller.pump.lag(group)
    spec next_lag = bench.next_pump().lag(group)
    spec seen = bench.history.of(group)
    spec has_hole = bench.mattress.is_punctured(group)

    // The mattress is empty, so a group's pressure is its air.
    prove bench.pressure(group) == before and readings.pressure(group) == air

    // An isolated group loses what its holes let out, and no more.
    prove if stage is :holding(_, _) { air == bench.air_left_by_holes(group) }

    // Until then, a low group gets its share of the pump.
    prove if stage is :filling(_) and before < 57_000 {
      air - bench.air_left_by_holes(group) >= 125 * (1 + next_lag - lag)
    } by {
      prove bench.needs_air(group)
    }

    if not seen.had_hole_in_test and not has_hole {
      // With no hole it keeps all of that share, which fills it before the time runs out.
      leak_test.sound_group_passes(stage, readings, group, before, lag, next_lag)
    }
  }
}
