// Why a group's spare air is gone within ten minutes.

part of bench

// Whether a group that has had spare air since `began` will be rid of it in time, if it loses
// 1 mmHg in each second of its own five minutes. It may have to sit out the other side's first.
spec fn sheds_in_time(group: Group, air: Int, began: Int, now: Int) -> Bool {
  opaque
  since_turn_began = (now + (if group.side is :a { 0 } else { 300 })) % 600
  wait = if since_turn_began >= 300 {
    600 - since_turn_began
  } else if air > 1000 * (300 - since_turn_began) {
    300
  } else {
    0
  }

  1000 * (now - began + wait) + air < 1000 * 600
}

spec fn Bench.will_shed_in_time(self, group: Group) -> Bool {
  began = if @has_spare_air(group) { @history.of(group).excess_began } else { @seconds + 1 }
  sheds_in_time(group, @next_mattress().air_in(group), began, @seconds + 1)
    and @seconds + 1 - began < 600
}

proof fn shedding_stays_on_course(bench: Bench, group: Group) {
  claim bench.will_shed_in_time(group)

  spec before = bench.mattress.air_in(group)
  spec air = bench.next_mattress().air_in(group)
  if bench.has_spare_air(group) {
    prove before > 12_000
    prove bench.valves().pumped != group
    prove if bench.is_due_to_rest(group) { air <= before - 1000 }
  }
}

spec fn Bench.will_keep_enough(self, group: Group) -> Bool {
  load = @dummy.load(group.region)
  not @has_spare_air(group)
    or @next_mattress().pressure(group, load) >= mattress.carrying_pressure(load)
}

// A gash and an open valve together let out less than a fifth of the air in a second.
proof fn shedding_leaves_enough(bench: Bench, group: Group) {
  claim bench.will_keep_enough(group)

  spec load = bench.dummy.load(group.region)
  spec before = bench.mattress.air_in(group)
  spec air = bench.next_mattress().air_in(group)
  if bench.has_spare_air(group) {
    prove bench.pressure(group) > 22_000 + load * 2 / 5
    prove air * 5 >= before * 4
  }
}
