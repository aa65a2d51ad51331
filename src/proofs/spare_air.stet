// Why a group's spare air is gone within ten minutes.

part of bench

// A group gains no air while it has some to spare, and sheds some in each second of its own five
// minutes.
spec fn Snapshot.supports_spare_air(self, group: Group) -> Bool {
  sheds_in_time(group, @mattress.air_in(group), @history.of(group).excess_began, @seconds)
}

// Whether a group that has had spare air since `began` will be rid of it in time, if it loses
// 1 mmHg in each second of its own five minutes. It may have to sit out the other side's first.
spec fn sheds_in_time(group: Group, air: Int, began: Int, now: Int) -> Bool {
  opaque
  since_turn_began = (now + (if group.side is :a { 0 } else { 300 })) % 600
  wait = if since_turn_began >= 300 {
    600 - since_turn_began
  } else if air > 1000 * (300 - since_turn_began) {
    300
  } else {
    0
  }

  1000 * (now - began + wait) + air < 1000 * 600
}

proof fn shedding_stays_on_course(bench: Bench, next: Snapshot) {
  require bench.leads_to(next)
  claim every group: Group {
    next.supports_spare_air(group) and next.seconds - next.history.of(group).excess_began < 600
  } by {
    shedding_keeps_pace(bench, group)
  }

  claim every group: Group { bench.will_keep_enough(group) } by {
    shedding_leaves_enough(bench, group)
  }
}

// A group with spare air is never pumped, and its vent lets out at least 1 mmHg a second.
proof fn shedding_keeps_pace(bench: Bench, group: Group) {
  spec now = bench.seconds + 1
  spec began = if bench.has_spare_air(group) { bench.history.of(group).excess_began } else { now }
  claim sheds_in_time(group, bench.next_mattress().air_in(group), began, now) and now - began < 600

  spec before = bench.mattress.air_in(group)
  spec air = bench.next_mattress().air_in(group)
  if bench.has_spare_air(group) {
    prove before > 12_000
    prove bench.valves().pumped != group
    prove if bench.is_due_to_rest(group) { air <= before - 1000 }
  }
}

spec fn Bench.will_keep_enough(self, group: Group) -> Bool {
  load = @dummy.load(group.region)
  not @has_spare_air(group)
    or @next_mattress().pressure(group, load) >= mattress.carrying_pressure(load)
}

// A gash and an open valve together let out less than a fifth of the air in a second.
proof fn shedding_leaves_enough(bench: Bench, group: Group) {
  claim bench.will_keep_enough(group)

  spec load = bench.dummy.load(group.region)
  spec before = bench.mattress.air_in(group)
  spec air = bench.next_mattress().air_in(group)
  if bench.has_spare_air(group) {
    prove bench.pressure(group) > 22_000 + load * 2 / 5
    prove air * 5 >= before * 4
  }
}
