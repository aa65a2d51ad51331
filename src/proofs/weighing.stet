// Why a move and a second's passing keep the load estimates close to the real loads.

part of bench

spec fn Snapshot.supports_weighing(self, group: Group) -> Bool {
  weights = @controller.scale
  seen = @history.of(group)

  // An estimate stays close because a move keeps the error's proportion, a group has about the air
  // that the scale counts on, and a fill that's being timed began under the load that's there now.
  is_close(weights.assumed_load(group.region), @dummy.load(group.region))
    and is_backed(weights.least_air_in(group), @mattress.air_in(group))
    and (if weights.fill is some(fill) {
      fill.first_rise >= 1000 + @dummy.load(fill.group.region) / 200
    })
    // An unweighed region is nearly flat, and so is waiting for the pump. No fill is being timed on
    // it, since a fill's first second gives an estimate.
    and (weights.estimate(group.region) is not none or @mattress.air_in(group) < 50)
    and seen.wait_began <= seen.unweighed_began <= @seconds
    and (if weights.fill is some(fill) { weights.estimate(fill.group.region) is not none })
}

// The estimate implies at least 98.9% of the filling rate that the load gives.
spec fn is_close(estimate: Int, load: Int) -> Bool {
  (estimate + 200_000) * 1000 >= (load + 200_000) * 989
}

// A group has at least 98.9% of the air that the scale counts on, which is in finer units.
spec fn is_backed(least_air: Int, air: Int) -> Bool {
  least_air * 989 <= air * scale.fine_units * 1000
}

spec fn scale_fits(weights: scale.Scale, cells: Mattress, dummy: Dummy) -> Bool {
  (every region: Region { is_close(weights.assumed_load(region), dummy.load(region)) })
    and (every group: Group { is_backed(weights.least_air_in(group), cells.air_in(group)) })
    and (every group: Group {
      weights.estimate(group.region) is not none or cells.air_in(group) < 50
    })
}

proof fn weighing_stays_on_course(bench: Bench, next: Snapshot) {
  require bench.leads_to(next)
  claim every group: Group { next.supports_weighing(group) } by {
    prove bench.snapshot().supports_weighing(group)
    estimate_stays_close(bench, group.region)
    air_stays_backed(bench, group)
    timed_fill_fits_load(bench)

    // A region's time unweighed is time spent waiting for the pump.
    unweighed_group_waits(bench, group)
    unfold bench.will_be_weighed_or_wait(group)
    prove if bench.next_scale().estimate(group.region) is none and bench.is_alternating() {
      bench.next_second().was_kept_waiting(group)
    }

    prove next.history.of(group).wait_began <= next.history.of(group).unweighed_began
  }

  // A region's first estimate is within 3 kg.
  claim every group: Group {
    if bench.controller.scale.estimate(group.region) is none
        and next.controller.scale.estimate(group.region) is some(estimate) {
      (estimate - bench.dummy.load(group.region)).abs() <= 3000
    }
  } by {
    unweighed_group_waits(bench, group)
  }

  // A flat group's first second of air weighs its region to within 200 g.
  claim every group: Group {
    if bench.mattress.air_in(group) == 0 and next.mattress.air_in(group) > 0 {
      next.controller.scale.estimate(group.region) is some(estimate)
        and (estimate - bench.dummy.load(group.region)).abs() <= 200
    }
  } by {
    prove bench.valves().pumped == group and bench.readings().pressure(group) == 0
    prove bench.next_readings().pressure(group) == 1000 + bench.dummy.load(group.region) / 200
  }

  prove next.controller.scale == bench.next_scale()
}

// A fill's first second rises as fast as the real load makes it, and gives an estimate.
proof fn timed_fill_fits_load(bench: Bench) {
  claim if bench.next_scale().fill is some(fill) {
    fill.first_rise >= 1000 + bench.dummy.load(fill.group.region) / 200
  }

  claim if bench.next_scale().fill is some(fill) {
    bench.next_scale().estimate(fill.group.region) is not none
  }

  if bench.controller.scale.fill is some(fill) {
    prove bench.snapshot().supports_weighing(fill.group)
  }

  prove if bench.valves().pumped is some(group) and bench.readings().pressure(group) == 0 {
    bench.next_readings().pressure(group) == 1000 + bench.dummy.load(group.region) / 200
  }
}

// Neither a timed fill nor a single second of pumping makes a load seem too light.
proof fn estimate_stays_close(bench: Bench, region: Region) {
  claim is_close(bench.next_scale().assumed_load(region), bench.dummy.load(region))

  prove is_close(bench.controller.scale.assumed_load(region), bench.dummy.load(region)) by {
    prove bench.snapshot().supports_weighing(region.group(:a))
  }

  prove if bench.valves().pumped is some(group) and bench.readings().pressure(group) == 0 {
    bench.next_readings().pressure(group) == 1000 + bench.dummy.load(group.region) / 200
  }

  if bench.valves().pumped is some(group) and bench.pressure(group) < 10_000 {
    fill_shows_load(bench, group)
  }
}

// A second of pumping a soft group never makes its load seem too light, whatever its holes. If the
// group was nearly flat, it doesn't make it seem much too heavy either.
proof fn fill_shows_load(bench: Bench, group: Group) {
  spec load = bench.dummy.load(group.region)
  spec air = bench.mattress.air_in(group)
  spec most =
    scale.most_load(group.region, bench.pressure(group), bench.next_readings().pressure(group))

  require bench.valves().pumped == group and bench.pressure(group) < 10_000

  claim is_close(most, load)
  claim if air < 50 { load - 3000 <= most <= load + 3000 }

  spec left = bench.air_left_by_holes(group)
  prove bench.next_mattress().air_in(group) == left + 1000
  rise_shows_load(air, left, load)
}

proof fn rise_shows_load(air: Size, left: Size, load: Load) {
  spec before = air + air * load / 200_000
  spec after = (left + 1000) + (left + 1000) * load / 200_000
  spec rise = after - before * 9 / 10

  require air * 9 - 9 <= left * 10 and left <= air

  claim rise >= 997 + load / 200
  claim if air < 50 { rise <= 1011 + load / 200 }
}

spec fn Bench.will_stay_backed(self, group: Group) -> Bool {
  opaque
  is_backed(@next_scale().least_air_in(group), @next_mattress().air_in(group))
}

// A group that loses air loses pressure, and the scale then stops counting on its air.
proof fn air_stays_backed(bench: Bench, group: Group) {
  claim bench.will_stay_backed(group)

  less_air_is_less_pressure(
    bench.mattress.air_in(group),
    bench.next_mattress().air_in(group),
    bench.dummy.load(group.region),
  )
}

// An unweighed group is either weighed in the next second, or kept waiting for air.
spec fn Bench.will_be_weighed_or_wait(self, group: Group) -> Bool {
  opaque
  was_weighed = @controller.scale.estimate(group.region) is not none
  if @next_scale().estimate(group.region) is some(estimate) {
    return was_weighed or (estimate - @dummy.load(group.region)).abs() <= 3000
  }

  not was_weighed
    and @next_mattress().air_in(group) <= @air_left_by_holes(group)
    and (@needs_air(group) or not @is_alternating())
}

proof fn unweighed_group_waits(bench: Bench, group: Group) {
  claim bench.will_be_weighed_or_wait(group)

  if bench.controller.scale.estimate(group.region) is none {
    prove every other: Group {
      if other.region == group.region { bench.pressure(other) < 90 }
    }

    prove bench.pressure(group.partner()) < 90

    // A soft partner gives it no reason to go without air.
    prove not bench.has_firm_neighbors(group) and not bench.has_spare_air(group)

    // So it's waiting for the pump.
    prove if bench.is_alternating() { bench.needs_air(group) }
    if bench.valves().pumped is some(other) and other.region == group.region {
      // Its first second of air weighs it, whether or not it was quite flat.
      spec before = bench.pressure(other)
      spec after = bench.next_readings().pressure(other)
      spec estimate = bench.next_scale().estimate(group.region)
      fill_shows_load(bench, other)
      prove if before == 0 { after == 1000 + bench.dummy.load(group.region) / 200 }
      prove if before == 0 { estimate == scale.load_at_rate(group.region, after) }
      prove if before > 0 { estimate == scale.most_load(group.region, before, after) }
    } else {
      // The pump is elsewhere, so nothing changes.
      prove bench.next_scale().estimate(group.region) is none
      prove bench.next_mattress().air_in(group) <= bench.air_left_by_holes(group)
    }
  }
}
