// Why a second's passing keeps the load estimates close to the real loads.

part of bench

spec fn Bench.next_scale(self) -> scale.Scale {
  scale.after(@controller.scale, @valves().pumped, @readings(), @next_readings())
}

spec fn Bench.will_stay_close(self, region: Region) -> Bool {
  is_close(@next_scale().assumed_load(region), @dummy.load(region))
}

proof fn weighing_stays_close(bench: Bench, region: Region) {
  claim bench.will_stay_close(region)

  prove if bench.valves().pumped is some(group) and bench.readings().pressure(group) == 0 {
    bench.next_readings().pressure(group) == 1000 + bench.dummy.load(group.region) / 200
  }

  prove if bench.next_scale().fill is some(fill) {
    fill.first_rise >= 1000 + bench.dummy.load(fill.group.region) / 200
  }
}
