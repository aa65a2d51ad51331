// Why a group that needs air, and doesn't get it, comes nearer to its turn at the pump.

part of bench

// What's left of the 160 seconds that the group may wait.
spec fn Bench.wait_allowed(self, group: Group) -> Int {
  160 - (@seconds - @history.of(group).wait_began)
}

spec fn Bench.will_near_its_turn(self, group: Group) -> Bool {
  not @needs_air(group)
    or @next_mattress().air_in(group) > @air_left_by_holes(group)
    or @next_pump().longest_wait(group) < @wait_allowed(group)
}

proof fn turn_comes_nearer(bench: Bench, group: Group) { claim bench.will_near_its_turn(group) }

// In its own five minutes, a group stays down only as long as it may wait.
proof fn staying_down_is_no_wait(bench: Bench, group: Group) {
  claim if bench.is_staying_down(group) and is_own_time(group, bench.seconds) {
    not bench.needs_air(group)
  }
}
