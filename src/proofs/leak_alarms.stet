// Why a hole is measured within ten minutes of alternating.

part of bench

// Whether a group whose hole has gone unseen for this long will still be measured in time. It can
// be sure of that only in the other side's five minutes, where it has air within 141 seconds.
spec fn is_measured_in_time(
  group: Group,
  unseen: Int,
  air: Int,
  unmeasured: Int,
  wait: Int,
  now: Int,
) -> Bool {
  opaque
  since_rest_ended = (now + (if group.side is :a { 300 } else { 0 })) % 600
  waited = min(unseen, since_rest_ended)
  0 <= unseen < 600
    and unmeasured >= min(unseen, 450)
    and if since_rest_ended >= 300 {
      unseen <= since_rest_ended - 150
    } else {
      unseen <= 450 + since_rest_ended and (air > 0 or waited == 0 or waited + wait <= 141)
    }
}

// `gauge` is the leak gauge after the next second.
spec fn Bench.will_measure_in_time(self, gauge: LeakGauge, group: Group) -> Bool {
  is_counted = @mattress.is_punctured(group) and @is_alternating()
  unseen = if is_counted { @seconds + 1 - @history.of(group).hole_began } else { 0 }
  gauge.rate(group) > 0
    or (unseen < 600
      and is_measured_in_time(
        group,
        unseen,
        @next_mattress().air_in(group),
        gauge.unmeasured_seconds(group),
        @next_pump().longest_wait(group),
        @seconds + 1,
      ))
}

spec fn Bench.will_measure_if_waiting(self, gauge: LeakGauge, group: Group) -> Bool {
  air = @next_mattress().air_in(group)
  not @needs_air(group)
    or air > @air_left_by_holes(group)
    or air == 0
    or gauge.unmeasured_seconds(group) == 0
}

proof fn measuring_stays_on_course(bench: Bench, gauge: LeakGauge, group: Group) {
  require gauge.follows(
    bench.controller.leak_gauge,
    group,
    bench.valves(),
    bench.readings(),
    bench.next_readings(),
    bench.is_alternating(),
  )
  claim bench.will_measure_in_time(gauge, group)
  claim bench.will_measure_if_waiting(gauge, group)

  spec before = bench.mattress.air_in(group)
  spec air = bench.next_mattress().air_in(group)
  spec is_closed = bench.valves().is_closed(group)
  spec wait = bench.next_pump().longest_wait(group)
  less_air_is_less_pressure(before, air, bench.dummy.load(group.region))
  prove (bench.readings().pressure(group) > 0) == (before > 0)

  // A closed valve shows any hole, as long as there's air.
  prove if is_closed and before > 0 and bench.mattress.is_punctured(group) { gauge.rate(group) > 0 }

  if bench.is_alternating() and not bench.is_due_to_rest(group) {
    prove is_closed or air > 0

    // A flat group is waiting for the pump, unless it stays down for the first second.
    prove if bench.is_staying_down(group) { bench.seconds % 300 == 0 }
    prove if is_closed { wait <= 140 }
    prove if before == 0 and is_closed and not bench.is_staying_down(group) {
      wait < bench.controller.pump.longest_wait(group)
    } by {
      prove bench.needs_air(group) and not bench.is_being_measured(group)
    }

    // One with air is left closed when its time is up.
    spec unmeasured = bench.controller.leak_gauge.unmeasured_seconds(group)
    prove if before > 0 and unmeasured >= (if bench.seconds % 300 == 299 { 149 } else { 450 }) {
      is_closed
    } by {
      prove bench.is_being_measured(group)
    }
  }
}
