// What the proofs about a second's passing share.
//
// Each other file in this folder has one subject. Its `supports_` function gives the facts that
// keep that subject's promises true, and its `_on_course` lemma shows that a second keeps both.

part of bench

// A bench's parts without its claims, so that a lemma can say that they hold of the next second.
spec data Snapshot {
  dummy: Dummy,
  mattress: Mattress,
  controller: Controller,
  seconds: Int,
  history: History,
}

spec fn Bench.snapshot(self) -> Snapshot {
  Snapshot {
    dummy: @dummy,
    mattress: @mattress,
    controller: @controller,
    seconds: @seconds,
    history: @history,
  }
}

// Whether the bench is like this a second later.
spec fn Bench.leads_to(self, next: Snapshot) -> Bool {
  next.dummy == @dummy
    and next.mattress == @next_mattress()
    and next.seconds == @seconds + 1
    and next.history == @history.after(@next_second())
    and next.controller.follows(@controller, @valves(), @readings(), @next_readings())
}

spec fn Bench.next_mattress(self) -> Mattress {
  var next = @mattress
  next.run_second(@valves(), @dummy)
  next
}

spec fn Bench.next_readings(self) -> Readings { read_sensors(@next_mattress(), @dummy, @has_power) }

spec fn Bench.next_pump(self) -> pump.Pump { pump.after(@controller.pump, @valves().pumped) }

spec fn Bench.next_scale(self) -> scale.Scale {
  @controller.scale.after_second(@valves().pumped, @readings(), @next_readings())
}

spec fn Bench.is_next_gauge(self, gauge: LeakGauge, group: Group) -> Bool {
  earlier = @controller.leak_gauge
  gauge.follows(earlier, group, @valves(), @readings(), @next_readings(), @is_alternating())
}

spec fn Bench.next_second(self) -> Second { @second_ending_with(@next_mattress(), @next_scale()) }

proof fn mode_stays_on_course(bench: Bench, next: Snapshot) {
  require bench.leads_to(next)
  claim mode_follows(bench.controller.mode, next.controller.mode)
  claim if next.controller.mode is :testing(_) { bench.is_testing() }
}

// The readings are rounded, but they still show any loss of air.
proof fn less_air_is_less_pressure(air: Size, left: Size, load: Load) {
  claim if left < air { left + left * load / 200_000 < air + air * load / 200_000 }
}
