// Why a move and a second's passing keep the load estimates close to the real loads.

part of bench

// The estimate implies at least 98.9% of the filling rate that the load gives.
spec fn is_close(estimate: Int, load: Int) -> Bool {
  (estimate + 200_000) * 1000 >= (load + 200_000) * 989
}

// A group has at least 98.9% of the air that the scale counts on, which is in finer units.
spec fn is_backed(least_air: Int, air: Int) -> Bool { least_air * 989 <= air * 1_000_000 }

spec fn scale_fits(weights: scale.Scale, cells: Mattress, dummy: Dummy) -> Bool {
  (every region: Region { is_close(weights.assumed_load(region), dummy.load(region)) })
    and (every group: Group { is_backed(weights.least_air_in(group), cells.air_in(group)) })
    and (every group: Group {
      weights.estimate(group.region) is not none or cells.air_in(group) < 50
    })
}

proof fn stays_backed(air: Size, load: Load, estimate: Load, least_air: Int) {
  spec pressure = air + air * load / 200_000
  claim if is_close(estimate, load) and least_air * (estimate + 200_000) <= pressure * 200_000_000 {
    is_backed(least_air, air)
  }

  prove pressure * 200_000 <= air * (load + 200_000)
}

proof fn stays_close(air: Size, load: Load, estimate: Load, least_air: Int) {
  spec pressure = air + air * load / 200_000
  claim if is_backed(least_air, air) and scale.accounts_for(estimate, least_air, pressure) {
    is_close(estimate, load)
  }

  prove (pressure + 1) * 200_000 > air * (load + 200_000)
}

spec fn Bench.next_scale(self) -> scale.Scale {
  scale.after(@controller.scale, @valves().pumped, @readings(), @next_readings())
}

spec fn Bench.will_stay_close(self, region: Region) -> Bool {
  is_close(@next_scale().assumed_load(region), @dummy.load(region))
}

proof fn weighing_stays_close(bench: Bench, region: Region) {
  claim bench.will_stay_close(region)

  prove if bench.valves().pumped is some(group) and bench.readings().pressure(group) == 0 {
    bench.next_readings().pressure(group) == 1000 + bench.dummy.load(group.region) / 200
  }

  prove if bench.next_scale().fill is some(fill) {
    fill.first_rise >= 1000 + bench.dummy.load(fill.group.region) / 200
  }
}
