// Why a hole is measured within ten minutes of alternating.

part of bench

// A group gets air early in the other side's five minutes, and its valve is then closed.
spec fn Snapshot.supports_leak_alarms(self, group: Group) -> Bool {
  @controller.leak_gauge.rate(group) > 0
    or is_measured_in_time(
      group,
      @seconds - @history.of(group).hole_began,
      @mattress.air_in(group),
      @controller.leak_gauge.unmeasured_seconds(group),
      @controller.pump.longest_wait(group),
      @seconds,
    )
}

// Whether a group whose hole has gone unseen for this long will still be measured in time. It can
// be sure of that only in the other side's five minutes, where it has air within 141 seconds.
spec fn is_measured_in_time(
  group: Group,
  unseen: Int,
  air: Int,
  unmeasured: Int,
  wait: Int,
  now: Int,
) -> Bool {
  opaque
  since_rest_ended = (now + (if group.side is :a { 300 } else { 0 })) % 600
  waited = min(unseen, since_rest_ended)
  0 <= unseen < 600
    and unmeasured >= min(unseen, 450)
    and if since_rest_ended >= 300 {
      unseen <= since_rest_ended - 150
    } else {
      unseen <= 450 + since_rest_ended and (air > 0 or waited == 0 or waited + wait <= 141)
    }
}

proof fn measuring_stays_on_course(bench: Bench, next: Snapshot) {
  require bench.leads_to(next)
  claim every group: Group { next.supports_leak_alarms(group) } by {
    measuring_keeps_pace(bench, next, group)
  }

  // A group with no hole shows no leak.
  claim every group: Group {
    next.history.of(group).ever_had_hole or next.controller.leak_gauge.rate(group) == 0
  }
}

proof fn measuring_keeps_pace(bench: Bench, next: Snapshot, group: Group) {
  require bench.leads_to(next)
  claim next.supports_leak_alarms(group)

  spec gauge = next.controller.leak_gauge
  spec before = bench.mattress.air_in(group)
  spec air = bench.next_mattress().air_in(group)
  spec is_closed = bench.valves().is_closed(group)
  spec wait = bench.next_pump().longest_wait(group)
  prove bench.is_next_gauge(gauge, group)
  less_air_is_less_pressure(before, air, bench.dummy.load(group.region))
  prove (bench.readings().pressure(group) > 0) == (before > 0)

  // A closed valve shows any hole, as long as there's air.
  prove if is_closed and before > 0 and bench.mattress.is_punctured(group) { gauge.rate(group) > 0 }

  if bench.is_alternating() and not bench.is_due_to_rest(group) {
    prove is_closed or air > 0

    // A flat group is waiting for the pump, unless it stays down for the first second.
    prove if bench.is_staying_down(group) { bench.seconds % 300 == 0 }
    prove if is_closed { wait <= 140 }
    prove if before == 0 and is_closed and not bench.is_staying_down(group) {
      wait < bench.controller.pump.longest_wait(group)
    } by {
      prove bench.needs_air(group) and not bench.is_being_measured(group)
    }

    // One with air is left closed when its time is up.
    spec unmeasured = bench.controller.leak_gauge.unmeasured_seconds(group)
    prove if before > 0 and unmeasured >= (if bench.seconds % 300 == 299 { 149 } else { 450 }) {
      is_closed
    }
  }
}
