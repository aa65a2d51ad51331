// Why packing is over within a minute.

part of bench

// Every group is vented in each second of packing that has power.
spec fn Snapshot.supports_packing(self, group: Group) -> Bool {
  if @controller.mode is :packing {
    @mattress.air_in(group) <= most_air_after(@history.packing_seconds)
  }
}

// The most air that a group can have left, once it has been vented for this long.
spec fn most_air_after(seconds: Int) -> Int {
  if seconds <= 0 { return 111_000 }
  mattress.left_by_vent(most_air_after(seconds - 1))
}

proof fn a_minute_is_enough() { claim most_air_after(60) == 0 }

spec fn Snapshot.is_flat(self) -> Bool {
  every group: Group { @mattress.air_in(group) == 0 }
}

proof fn packing_stays_on_course(bench: Bench, next: Snapshot) {
  require bench.leads_to(next)
  claim every group: Group { next.supports_packing(group) }
  claim if next.controller.mode is :packing { 0 <= next.history.packing_seconds < 60 }
  claim if bench.is_packing() { (next.controller.mode is :idle) == next.is_flat() }
  claim if bench.is_packed() { next.is_flat() }

  a_minute_is_enough()
  prove next.history.packing_seconds
    == bench.history.packing_seconds + (if bench.is_packing() and bench.has_power { 1 } else { 0 })
  prove if next.controller.mode is :packing { bench.is_packing() }
  prove every group: Group {
    if bench.is_packing() {
      next.mattress.air_in(group) <= most_air_after(next.history.packing_seconds)
    }
  } by {
    prove bench.snapshot().supports_packing(group)
    prove if bench.has_power { bench.valves().is_venting(group) }
  }
}
