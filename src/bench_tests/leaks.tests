// How the mattress copes with holes while it alternates.
import ../alarms { Alarm }
import ../bench { Action, Bench }
import ../dummy { Dummy }
import ../layout { Group, Region, Side, mmhg, region_count }
import ../mattress { Hole }
import ./helpers {
  Holes, SecondsOfCycle, hole_in, hole_sizes, longest_unrelieved, make_holes, partly_packed,
  started,
}

// ---- Sharing the pump ----

test "seven gashes don't keep the pump from the eighth group, whatever is done meanwhile" {
  actions: List<Action> = each(
    [],
    [:weight(0), :weight(70)],
    [:backrest(70), :backrest(0)],
    [:power(false), :power(true)],
    [:press(:start)],
    [:press(:nurse), :press(:start)],
    [:weight(0), :press(:pack), :weight(70)],
    [:patch(:head_a), :puncture(:head_a, 1000)],
  )
  var bench = started(70)
  for group in Group.all {
    if group is not :legs_b { bench.act(:puncture(group, 1000)) }
  }

  for _ in 0..160 {
    for action in actions { bench.act(action) }
    bench.run(1)
  }

  expect bench.mattress.air_in(:legs_b) == 20 * mmhg
}

test "the pump keeps up with a pinhole in every group" (dummy: Dummy) {
  var bench = started(dummy.weight, dummy.backrest)
  for group in Group.all { bench.act(:puncture(group, 2)) }
  bench.run(1200)
  for _ in 0..1200 {
    bench.run(1)
    expect longest_unrelieved(bench) < 600
  }
}

// ---- Keeping the dummy up ----

test "a resting group is filled again when its partner bursts" {
  var bench = started(100)
  bench.run(1450)
  expect bench.pressure(:seat_a) == 0

  bench.act(:puncture(:seat_b, 1000))
  bench.run(60)
  expect bench.can_carry(:seat_a)
}

test "a group isn't let down beside a partner that leaks too fast to wait for the pump" {
  var bench = started(70)
  bench.run(1200)
  bench.act(:puncture(:seat_b, 200))
  bench.run(600)
  for _ in 0..1200 {
    bench.run(1)
    expect not bench.is_bottomed_out(:seat)
  }
}

// A sound group could carry the load by itself, so only the controller's choices can sink it.
test "whatever else leaks, a region that has a sound group never bottoms out" (
  dummy: Dummy,
  leaky_sides: [Side?; region_count],
  nurse_at: u8?,
) {
  hole = each(hole_sizes)
  var bench = started(dummy.weight, dummy.backrest)
  for region in Region.all {
    if leaky_sides[Int(region)] is some(side) { bench.act(:puncture(region.group(side), hole)) }
  }

  bench.run(1200)
  for second in 0..1200 {
    // Nursing mode has every group ask for the pump at once.
    if nurse_at is some(at) and second == 3 * Int(at) { bench.act(:press(:nurse)) }
    bench.run(1)
    expect not Region.all.any(region => bench.is_bottomed_out(region))
  }
}

// ---- What a leak costs in relief ----

test "a gash stops its neighbors from resting, and the rest of the mattress carries on" {
  var bench = started(100)
  bench.act(:puncture(:seat_a, 1000))
  bench.run(1200)
  for _ in 0..1800 {
    bench.run(1)
    expect not bench.valves().is_venting(:back_b) and not bench.valves().is_venting(:seat_b)
    expect not Region.all.any(region => bench.is_bottomed_out(region))
    expect bench.controller.relief.region_seconds(:head) < 600
    expect bench.controller.relief.region_seconds(:legs) < 600
  }

  expect bench.controller.relief.region_seconds(:seat) == 3000
  bench.act(:patch(:seat_a))
  bench.run(1200)
  expect longest_unrelieved(bench) < 600
}

test "a leak that's too fast costs only its own region's relief, and only until it's patched" {
  (hole, is_relieved) = each((Hole(54), true), (Hole(56), false))
  var bench = started(70)
  bench.act(:puncture(Region.seat.group(each(Side.all)), hole))
  bench.run(3600)
  for region in Region.all {
    is_recent = bench.controller.relief.region_seconds(region) < 600
    expect is_recent == (is_relieved or region is not :seat)
  }

  for side in Side.all { bench.act(:patch(Region.seat.group(side))) }
  bench.run(900)
  expect longest_unrelieved(bench) < 600
}

test "however soft two holes have left the seat, it rests unless they're too fast" {
  var bench = partly_packed(each(20..=50))
  hole: Hole = each(1, 20, 45)
  for side in Side.all { bench.act(:puncture(Region.seat.group(side), hole)) }
  bench.act(:weight(70))
  bench.run(1800)
  expect longest_unrelieved(bench) < 600
}

// ---- Coming down from nursing pressure ----

fn Bench.is_too_firm(self, group: Group) -> Bool {
  target = @controller.target(group.region) else panic("a started mattress has targets")
  @pressure(group) > target + 3 * mmhg
}

test "nursing pressure comes down afterwards, beside a leak of any size" {
  var bench = started(each(1, 70, 250))
  bench.act(:puncture(each(Group.all), each(1, 20, 60, 100, 150, 400, 1000)))
  bench.run(600)
  bench.act(:press(:nurse))
  bench.run(1200 + 900)
  for group in Group.all {
    target = bench.controller.target(group.region) else panic("a started mattress has targets")
    expect bench.pressure(group) <= target + 3 * mmhg
  }
}

test "whatever leaks, nursing pressure is gone within ten minutes, and never too much of it" (
  dummy: Dummy,
  holes: Holes,
  nurse_at: u8,
) {
  var bench = started(dummy.weight, dummy.backrest)
  bench.run(3 * Int(nurse_at))
  bench.act(:press(:nurse))
  bench.run(1199)
  make_holes(edit bench, holes)

  bench.run(1)
  var too_firm = Group.all.filter(group => bench.is_too_firm(group))
  for _ in 0..600 {
    shedding = too_firm.filter(group => bench.valves().is_venting(group))
    bench.run(1)
    expect shedding.all(group => bench.can_carry(group))
    too_firm.retain(group => bench.is_too_firm(group))
  }

  expect too_firm == []
}

// ---- Leak alarms ----

fn Bench.leak_alarms(self) -> List<Group> {
  Alarm.all.filter_map(alarm => {
    if alarm.cause is :leak(group) and @alarms.is_raised(alarm) { group } else { none }
  })
}

test "after ten minutes, the groups with holes have leak alarms, and no others" (
  dummy: Dummy,
  holes: Holes,
  punctured_at: SecondsOfCycle,
) {
  var bench = started(dummy.weight, dummy.backrest)
  bench.run(each(0, 1200) + punctured_at)
  make_holes(edit bench, holes)

  bench.run(600)
  expect bench.leak_alarms() == Group.all.filter(group => hole_in(holes, group) is not none)
}

test "a gash that has the pump to itself raises its alarm, whenever it's made" {
  var bench = started(70)
  for group in [Group.back_a, :seat_a] { bench.act(:puncture(group, 350)) }
  bench.run(3600 + each(0..600))
  bench.act(:puncture(:legs_b, 1000))
  bench.run(600)
  expect bench.leak_alarms() == [:back_a, :seat_a, :legs_b]
}
