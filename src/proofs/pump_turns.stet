// Why a group that needs air, and doesn't get it, comes nearer to its turn at the pump.

part of bench

// A group's turn comes nearer with every second that it waits. It misses a turn, to be measured or
// to finish its rest, only if it hasn't been waiting.
spec fn Snapshot.supports_pump_turns(self, group: Group) -> Bool {
  waited = @seconds - @history.of(group).wait_began
  is_unmeasured =
    @controller.leak_gauge.unmeasured_seconds(group) > 0 and @mattress.air_in(group) > 0
  waited + @controller.pump.longest_wait(group) <= 160
    and (if is_unmeasured { waited == 0 })
    and (if @controller.was_kept_down[Int(group)] {
      waited == 0 and is_own_time(group, @seconds + 599)
    })
}

proof fn turns_stay_on_course(bench: Bench, next: Snapshot) {
  require bench.leads_to(next)
  claim every group: Group { next.supports_pump_turns(group) } by {
    prove next.controller.pump == bench.next_pump()
    turn_comes_nearer(bench, group)
    staying_down_is_no_wait(bench, group)
    waiting_group_is_measured(bench, next, group)
    prove if next.controller.was_kept_down[Int(group)] {
      not bench.next_second().was_kept_waiting(group) and is_own_time(group, bench.seconds)
    }
  }
}

// The pump is fair to a group that it keeps waiting.
proof fn turn_comes_nearer(bench: Bench, group: Group) {
  spec waited = bench.seconds - bench.history.of(group).wait_began
  claim if bench.next_second().was_kept_waiting(group) {
    waited + bench.next_pump().longest_wait(group) < 160
  }

  if bench.next_second().was_kept_waiting(group) {
    prove bench.needs_air(group)
    if bench.is_being_measured(group) or bench.is_staying_down(group) {
      // It's passed over only if it hasn't been waiting.
      prove waited == 0
    } else {
      prove bench.controller.pump.is_fair_to(group, bench.valves().pumped)
      prove bench.valves().pumped != group
    }
  }
}

// In its own five minutes, a group stays down only as long as it may wait.
proof fn staying_down_is_no_wait(bench: Bench, group: Group) {
  claim if bench.is_staying_down(group) and is_own_time(group, bench.seconds) {
    not bench.needs_air(group)
  }
}

// A group that's kept waiting has its valve closed, so it's measured unless it's flat.
proof fn waiting_group_is_measured(bench: Bench, next: Snapshot, group: Group) {
  require bench.leads_to(next)
  claim if bench.next_second().was_kept_waiting(group) and next.mattress.air_in(group) > 0 {
    next.controller.leak_gauge.unmeasured_seconds(group) == 0
  }

  if bench.next_second().was_kept_waiting(group) and next.mattress.air_in(group) > 0 {
    prove bench.needs_air(group)
    prove bench.mattress.air_in(group) > 0
    prove bench.valves().is_closed(group)
    prove bench.is_next_gauge(next.controller.leak_gauge, group)
  }
}
