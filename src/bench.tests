// These tests run the controller against the simulated mattress.
import ./bench_tests/helpers {
  Holes, SecondsOfCycle, back_from_loan, hole_in, hole_sizes, longest_unrelieved, make_holes,
  partly_packed, started,
}
import ./layout { group_count, mmhg, region_count }

test "the mattress stays flat until it's started" {
  var bench = Bench.new()
  bench.run(600)
  expect Group.all.all(group => bench.pressure(group) == 0)
}

test "at the end of each half cycle, one side is flat and the other is at about its target" {
  var bench = started(each(0, 70, 250), each(0, 70))
  bench.run(1200)
  for resting in Side.all {
    bench.run(300)
    for region in Region.all {
      target = bench.controller.target(region) else panic("a started mattress has targets")
      group = region.group(resting)
      expect bench.pressure(group) == 0
      expect (bench.pressure(group.partner()) - target).abs() <= 3 * mmhg
    }
  }
}

test "once the mattress has filled, the dummy never bottoms out" {
  var bench = started(each(1, 70, 250), each(0, 70))
  bench.run(600)
  for _ in 0..3600 {
    bench.run(1)
    expect not Region.all.any(region => bench.is_bottomed_out(region))
  }
}

test "a region is bottomed out until one of its groups has 0.4 mmHg for each kg" {
  var bench = started(250)  // 20 kg of this is on the head, whose `a` group is filled first.
  bench.run(7)
  expect bench.pressure(:head_a) == 7700 and bench.is_bottomed_out(:head)
  bench.run(1)
  expect bench.pressure(:head_a) == 8800 and not bench.is_bottomed_out(:head)
}

test "nursing mode makes every group extra firm, and relief resumes after it" {
  var bench = started(each(0, 70, 250))
  bench.run(each(0, 1000))
  bench.act(:press(:nurse))
  bench.run(1199)
  expect Group.all.all(group => bench.pressure(group) >= 92 * mmhg)

  bench.run(900)
  expect longest_unrelieved(bench) < 600
}

test "a power cut holds the air at any point of the cycle, and alternation resumes" (when: u8) {
  var bench = started(70)
  bench.run(3 * Int(when))
  held = bench.readings().pressures
  bench.act(:power(false))
  bench.run(1000)
  expect bench.readings().pressures == held
  expect longest_unrelieved(bench) >= 1000

  bench.act(:power(true))
  bench.run(1200)
  expect longest_unrelieved(bench) < 600
}

test "in a power cut, a punctured group that was being let down loses only what its hole lets out" {
  var bench = started(70)
  bench.run(1200)
  while bench.mattress.air_in(:seat_a) > 20_000 and bench.seconds < 1500 { bench.run(1) }
  expect bench.valves().is_venting(:seat_a)

  bench.act(:puncture(:seat_a, 1))
  bench.act(:power(false))
  held = bench.mattress.air_in(:seat_a)
  expect 10_000 < held <= 20_000  // A ten-thousandth of this rounds up to 2.

  bench.run(100)
  expect bench.valves() == Valves {}
  expect bench.mattress.air_in(:seat_a) == held - 200
}

test "CPR empties the mattress from any mode, with or without power" {
  var bench = started(250)
  bench.act(:press(each(Command.start, Command.nurse)))
  bench.run(1000)
  bench.act(:power(each(true, false)))
  bench.act(:press(:cpr))
  bench.run(1)
  bench.act(:power(each(true, false)))
  bench.run(13)
  expect Group.all.all(group => bench.pressure(group) == 0)

  // The end of nursing mode's time doesn't bring alternation back.
  bench.run(1200)
  expect bench.controller.mode is :emergency
}

test "a gash stops its neighbors from resting, and the rest of the mattress carries on" {
  var bench = started(100)
  bench.act(:puncture(:seat_a, 1000))
  bench.run(1200)
  for _ in 0..1800 {
    bench.run(1)
    expect not bench.valves().is_venting(:back_b) and not bench.valves().is_venting(:seat_b)
    expect not Region.all.any(region => bench.is_bottomed_out(region))
    expect bench.controller.relief.region_seconds(:head) < 600
    expect bench.controller.relief.region_seconds(:legs) < 600
  }

  expect bench.controller.relief.region_seconds(:seat) == 3000
  bench.act(:patch(:seat_a))
  bench.run(1200)
  expect longest_unrelieved(bench) < 600
}

test "seven gashes don't keep the pump from the eighth group, whatever is done meanwhile" {
  actions: List<Action> = each(
    [],
    [:weight(0), :weight(70)],
    [:backrest(70), :backrest(0)],
    [:power(false), :power(true)],
    [:press(:start)],
    [:press(:nurse), :press(:start)],
    [:weight(0), :press(:pack), :weight(70)],
    [:patch(:head_a), :puncture(:head_a, 1000)],
  )
  var bench = started(70)
  for group in Group.all {
    if group is not :legs_b { bench.act(:puncture(group, 1000)) }
  }

  for _ in 0..160 {
    for action in actions { bench.act(action) }
    bench.run(1)
  }

  expect bench.mattress.air_in(:legs_b) == 20 * mmhg
}

test "a resting group is filled again when its partner bursts" {
  var bench = started(100)
  bench.run(1450)
  expect bench.pressure(:seat_a) == 0

  bench.act(:puncture(:seat_b, 1000))
  bench.run(60)
  expect bench.can_carry(:seat_a)
}

test "a group isn't let down beside a partner that leaks too fast to wait for the pump" {
  var bench = started(70)
  bench.run(1200)
  bench.act(:puncture(:seat_b, 200))
  bench.run(600)
  for _ in 0..1200 {
    bench.run(1)
    expect not bench.is_bottomed_out(:seat)
  }
}

test "a leak that's too fast costs only its own region's relief, and only until it's patched" {
  (hole, is_relieved) = each((Hole(54), true), (Hole(56), false))
  var bench = started(70)
  bench.act(:puncture(Region.seat.group(each(Side.all)), hole))
  bench.run(3600)
  for region in Region.all {
    is_recent = bench.controller.relief.region_seconds(region) < 600
    expect is_recent == (is_relieved or region is not :seat)
  }

  for side in Side.all { bench.act(:patch(Region.seat.group(side))) }
  bench.run(900)
  expect longest_unrelieved(bench) < 600
}

test "nursing pressure comes down afterwards, beside a leak of any size" {
  var bench = started(each(1, 70, 250))
  bench.act(:puncture(each(Group.all), each(1, 20, 60, 100, 150, 400, 1000)))
  bench.run(600)
  bench.act(:press(:nurse))
  bench.run(1200 + 900)
  for group in Group.all {
    target = bench.controller.target(group.region) else panic("a started mattress has targets")
    expect bench.pressure(group) <= target + 3 * mmhg
  }
}

test "whatever leaks, nursing pressure is gone within ten minutes, and never too much of it" (
  dummy: Dummy,
  holes: Holes,
  nurse_at: u8,
) {
  var bench = started(dummy.weight, dummy.backrest)
  bench.run(3 * Int(nurse_at))
  bench.act(:press(:nurse))
  bench.run(1199)
  make_holes(edit bench, holes)

  bench.run(1)
  var too_firm = Group.all.filter(group => bench.is_too_firm(group))
  for _ in 0..600 {
    shedding = too_firm.filter(group => bench.valves().is_venting(group))
    bench.run(1)
    expect shedding.all(group => bench.can_carry(group))
    too_firm.retain(group => bench.is_too_firm(group))
  }

  expect too_firm == []
}

fn Bench.is_too_firm(self, group: Group) -> Bool {
  target = @controller.target(group.region) else panic("a started mattress has targets")
  @pressure(group) > target + 3 * mmhg
}

test "however soft two holes have left the seat, it rests unless they're too fast" {
  var bench = partly_packed(each(20..=50))
  hole: Hole = each(1, 20, 45)
  for side in Side.all { bench.act(:puncture(Region.seat.group(side), hole)) }
  bench.act(:weight(70))
  bench.run(1800)
  expect longest_unrelieved(bench) < 600
}

// A sound group could carry the load by itself, so only the controller's choices can sink it.
test "whatever else leaks, a region that has a sound group never bottoms out" (
  dummy: Dummy,
  leaky_sides: [Side?; region_count],
  nurse_at: u8?,
) {
  hole = each(hole_sizes)
  var bench = started(dummy.weight, dummy.backrest)
  for region in Region.all {
    if leaky_sides[Int(region)] is some(side) { bench.act(:puncture(region.group(side), hole)) }
  }

  bench.run(1200)
  for second in 0..1200 {
    // Nursing mode has every group ask for the pump at once.
    if nurse_at is some(at) and second == 3 * Int(at) { bench.act(:press(:nurse)) }
    bench.run(1)
    expect not Region.all.any(region => bench.is_bottomed_out(region))
  }
}

fn Bench.leak_alarms(self) -> List<Group> {
  Alarm.all.filter_map(alarm => {
    if alarm.cause is :leak(group) and @alarms.is_raised(alarm) { group } else { none }
  })
}

test "after ten minutes, the groups with holes have leak alarms, and no others" (
  dummy: Dummy,
  holes: Holes,
  punctured_at: SecondsOfCycle,
) {
  var bench = started(dummy.weight, dummy.backrest)
  bench.run(each(0, 1200) + punctured_at)
  make_holes(edit bench, holes)

  bench.run(600)
  expect bench.leak_alarms() == Group.all.filter(group => hole_in(holes, group) is not none)
}

test "a gash that has the pump to itself raises its alarm, whenever it's made" {
  var bench = started(70)
  for group in [Group.back_a, :seat_a] { bench.act(:puncture(group, 350)) }
  bench.run(3600 + each(0..600))
  bench.act(:puncture(:legs_b, 1000))
  bench.run(600)
  expect bench.leak_alarms() == [:back_a, :seat_a, :legs_b]
}

test "the pump keeps up with a pinhole in every group" (dummy: Dummy) {
  var bench = started(dummy.weight, dummy.backrest)
  for group in Group.all { bench.act(:puncture(group, 2)) }
  bench.run(1200)
  for _ in 0..1200 {
    bench.run(1)
    expect longest_unrelieved(bench) < 600
  }
}

// Runs a whole leak test, which takes at most 20 minutes, and returns the groups that it blames.
fn Bench.find_leaks(edit self) -> List<Group> {
  @act(:press(:test))
  @run(1200)
  @blamed()
}

fn Bench.blamed(self) -> List<Group> {
  findings = @controller.findings else panic("the leak test didn't finish")
  Group.all.filter(group => findings[Int(group)].is_leaking())
}

test "the leak test finds exactly the punctured groups, for every set of them" {
  set = each(0..256)
  hole: Hole = each(1, 1000)
  punctured = Group.all.filter(group => (set >> Int(group)) % 2 == 1)
  var bench = Bench.new()
  for group in punctured { bench.act(:puncture(group, hole)) }
  expect bench.find_leaks() == punctured
}

test "after any use, the leak test finds exactly the punctured groups" (
  history: List<(Action, u8)>,
) {
  var bench = back_from_loan(history)
  bench.act(:press(:start))
  expect bench.find_leaks() == Group.all.filter(group => bench.mattress.is_punctured(group))
}

test "a pinhole that's made just as the groups are isolated is found" {
  var bench = Bench.new()
  bench.act(:press(:test))
  while bench.controller.mode is :testing(:filling(_)) { bench.run(1) }
  bench.act(:puncture(:back_a, 1))
  bench.run(300)
  expect bench.blamed() == [:back_a]
}

test "a pinhole that's made late in the isolation is found" {
  var bench = Bench.new()
  bench.act(:press(:test))
  bench.run(690)
  bench.act(:puncture(:seat_a, 1))
  bench.run(200)
  findings = bench.controller.findings else panic("the leak test didn't finish")
  expect findings[Int(Group.seat_a)].after < findings[Int(Group.seat_a)].before
  expect bench.blamed() == [:seat_a]
}

test "a leak test that's interrupted has no result, not even the one before" {
  var bench = Bench.new()
  expect bench.find_leaks().is_empty()

  bench.act(:press(:test))
  bench.run(100)
  bench.act(
    each(
      Action.weight(1),
      :power(false),
      :press(:start),
      :press(:nurse),
      :press(:pack),
      :press(:cpr),
    )
  )
  bench.run(1200)
  expect bench.controller.findings is none
}

// A plain model of one second of packing: the group's holes, and then a resting group's vent.
fn air_after_packing(air: Int, holes: Int) -> Int {
  left = air * (10_000 - holes) / 10_000
  max(left - left / 12 - 100, 0)
}

test "after any use, packing agrees with a plain model, and changes nothing but the air" (
  history: List<(Action, u8)>,
  holes: Holes,
) {
  var bench = back_from_loan(history)
  if each(false, true) {
    _ = bench.act(:press(:nurse)) catch :already_nursing {}
  }

  bench.run(each(0, 1100))
  for group in Group.all { bench.act(:patch(group)) }
  make_holes(edit bench, holes)
  sizes = Group.all.map(group => hole_in(holes, group).map(size => Int(size)) else 0)

  before = bench
  if bench.controller.mode is not :packing { bench.act(:press(:pack)) }
  var air: List<Int> = Group.all.map(group => Int(bench.mattress.air_in(group)))
  loop {
    expect bench.controller.mode is :packing and bench.seconds < before.seconds + 60
    expect bench.valves() == Valves { pumped: none, vents: [true; group_count] }
    bench.run(1)
    for at, group in Group.all {
      air[at] = air_after_packing(air[at], sizes[at])
      expect bench.mattress.air_in(group) == air[at]
    }

    if air.all(left => left == 0) { break }
  }

  expect bench.controller.mode is :idle and bench.valves() == Valves {}
  expect bench.controller.findings == before.controller.findings
  for region in Region.all {
    expect bench.controller.scale.estimate(region) == before.controller.scale.estimate(region)
  }

  for at, group in Group.all { expect bench.mattress.is_punctured(group) == (sizes[at] > 0) }
}

test "whenever a sleeper interrupts packing, no more regions sink, and the rest are lifted" {
  var bench = partly_packed(each(0..=50))
  bench.act(:weight(each(1, 70, 250)))
  for _ in 0..600 {
    before = bench
    bench.run(1)
    expect Region.all.all(
      region => before.is_bottomed_out(region) or not bench.is_bottomed_out(region)
    )
  }

  expect not Region.all.any(region => bench.is_bottomed_out(region))
}

test "a flat mattress finishes packing even in a power cut" {
  var bench = Bench.new()
  for action in [Action.press(:pack), :power(false)] { bench.act(action) }
  bench.run(1)
  expect bench.controller.mode is :idle
}
