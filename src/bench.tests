// These tests run the controller against the simulated mattress.
import ./bench_tests/helpers {
  Holes, back_from_loan, hole_in, longest_unrelieved, make_holes, partly_packed, started,
}
import ./layout { group_count, mmhg }

test "the mattress stays flat until it's started" {
  var bench = Bench.new()
  bench.run(600)
  expect Group.all.all(group => bench.pressure(group) == 0)
}

test "at the end of each half cycle, one side is flat and the other is at about its target" {
  var bench = started(each(0, 70, 250), each(0, 70))
  bench.run(1200)
  for resting in Side.all {
    bench.run(300)
    for region in Region.all {
      target = bench.controller.target(region) else panic("a started mattress has targets")
      group = region.group(resting)
      expect bench.pressure(group) == 0
      expect (bench.pressure(group.partner()) - target).abs() <= 3 * mmhg
    }
  }
}

test "once the mattress has filled, the dummy never bottoms out" {
  var bench = started(each(1, 70, 250), each(0, 70))
  bench.run(600)
  for _ in 0..3600 {
    bench.run(1)
    expect not Region.all.any(region => bench.is_bottomed_out(region))
  }
}

test "a region is bottomed out until one of its groups has 0.4 mmHg for each kg" {
  var bench = started(250)  // 20 kg of this is on the head, whose `a` group is filled first.
  bench.run(7)
  expect bench.pressure(:head_a) == 7700 and bench.is_bottomed_out(:head)
  bench.run(1)
  expect bench.pressure(:head_a) == 8800 and not bench.is_bottomed_out(:head)
}

test "nursing mode makes every group extra firm, and relief resumes after it" {
  var bench = started(each(0, 70, 250))
  bench.run(each(0, 1000))
  bench.act(:press(:nurse))
  bench.run(1199)
  expect Group.all.all(group => bench.pressure(group) >= 92 * mmhg)

  bench.run(900)
  expect longest_unrelieved(bench) < 600
}

test "a power cut holds the air at any point of the cycle, and alternation resumes" (when: u8) {
  var bench = started(70)
  bench.run(3 * Int(when))
  held = bench.readings().pressures
  bench.act(:power(false))
  bench.run(1000)
  expect bench.readings().pressures == held
  expect longest_unrelieved(bench) >= 1000

  bench.act(:power(true))
  bench.run(1200)
  expect longest_unrelieved(bench) < 600
}

test "in a power cut, a punctured group that was being let down loses only what its hole lets out" {
  var bench = started(70)
  bench.run(1200)
  while bench.mattress.air_in(:seat_a) > 20_000 and bench.seconds < 1500 { bench.run(1) }
  expect bench.valves().is_venting(:seat_a)

  bench.act(:puncture(:seat_a, 1))
  bench.act(:power(false))
  held = bench.mattress.air_in(:seat_a)
  expect 10_000 < held <= 20_000  // A ten-thousandth of this rounds up to 2.

  bench.run(100)
  expect bench.valves() == Valves {}
  expect bench.mattress.air_in(:seat_a) == held - 200
}

test "CPR empties the mattress from any mode, with or without power" {
  var bench = started(250)
  bench.act(:press(each(Command.start, Command.nurse)))
  bench.run(1000)
  bench.act(:power(each(true, false)))
  bench.act(:press(:cpr))
  bench.run(1)
  bench.act(:power(each(true, false)))
  bench.run(13)
  expect Group.all.all(group => bench.pressure(group) == 0)

  // The end of nursing mode's time doesn't bring alternation back.
  bench.run(1200)
  expect bench.controller.mode is :emergency
}

// Runs a whole leak test, which takes at most 20 minutes, and returns the groups that it blames.
fn Bench.find_leaks(edit self) -> List<Group> {
  @act(:press(:test))
  @run(1200)
  @blamed()
}

fn Bench.blamed(self) -> List<Group> {
  findings = @controller.findings else panic("the leak test didn't finish")
  Group.all.filter(group => findings[Int(group)].is_leaking())
}

test "the leak test finds exactly the punctured groups, for every set of them" {
  set = each(0..256)
  hole: Hole = each(1, 1000)
  punctured = Group.all.filter(group => (set >> Int(group)) % 2 == 1)
  var bench = Bench.new()
  for group in punctured { bench.act(:puncture(group, hole)) }
  expect bench.find_leaks() == punctured
}

test "after any use, the leak test finds exactly the punctured groups" (
  history: List<(Action, u8)>,
) {
  var bench = back_from_loan(history)
  bench.act(:press(:start))
  expect bench.find_leaks() == Group.all.filter(group => bench.mattress.is_punctured(group))
}

test "a pinhole that's made just as the groups are isolated is found" {
  var bench = Bench.new()
  bench.act(:press(:test))
  while bench.controller.mode is :testing(:filling(_)) { bench.run(1) }
  bench.act(:puncture(:back_a, 1))
  bench.run(300)
  expect bench.blamed() == [:back_a]
}

test "a pinhole that's made late in the isolation is found" {
  var bench = Bench.new()
  bench.act(:press(:test))
  bench.run(690)
  bench.act(:puncture(:seat_a, 1))
  bench.run(200)
  findings = bench.controller.findings else panic("the leak test didn't finish")
  expect findings[Int(Group.seat_a)].after < findings[Int(Group.seat_a)].before
  expect bench.blamed() == [:seat_a]
}

test "a leak test that's interrupted has no result, not even the one before" {
  var bench = Bench.new()
  expect bench.find_leaks().is_empty()

  bench.act(:press(:test))
  bench.run(100)
  bench.act(
    each(
      Action.weight(1),
      :power(false),
      :press(:start),
      :press(:nurse),
      :press(:pack),
      :press(:cpr),
    )
  )
  bench.run(1200)
  expect bench.controller.findings is none
}

// A plain model of one second of packing: the group's holes, and then a resting group's vent.
fn air_after_packing(air: Int, holes: Int) -> Int {
  left = air * (10_000 - holes) / 10_000
  max(left - left / 12 - 100, 0)
}

test "after any use, packing agrees with a plain model, and changes nothing but the air" (
  history: List<(Action, u8)>,
  holes: Holes,
) {
  var bench = back_from_loan(history)
  if each(false, true) {
    _ = bench.act(:press(:nurse)) catch :already_nursing {}
  }

  bench.run(each(0, 1100))
  for group in Group.all { bench.act(:patch(group)) }
  make_holes(edit bench, holes)
  sizes = Group.all.map(group => hole_in(holes, group).map(size => Int(size)) else 0)

  before = bench
  if bench.controller.mode is not :packing { bench.act(:press(:pack)) }
  var air: List<Int> = Group.all.map(group => Int(bench.mattress.air_in(group)))
  loop {
    expect bench.controller.mode is :packing and bench.seconds < before.seconds + 60
    expect bench.valves() == Valves { pumped: none, vents: [true; group_count] }
    bench.run(1)
    for at, group in Group.all {
      air[at] = air_after_packing(air[at], sizes[at])
      expect bench.mattress.air_in(group) == air[at]
    }

    if air.all(left => left == 0) { break }
  }

  expect bench.controller.mode is :idle and bench.valves() == Valves {}
  expect bench.controller.findings == before.controller.findings
  for region in Region.all {
    expect bench.controller.scale.estimate(region) == before.controller.scale.estimate(region)
  }

  for at, group in Group.all { expect bench.mattress.is_punctured(group) == (sizes[at] > 0) }
}

test "whenever a sleeper interrupts packing, no more regions sink, and the rest are lifted" {
  var bench = partly_packed(each(0..=50))
  bench.act(:weight(each(1, 70, 250)))
  for _ in 0..600 {
    before = bench
    bench.run(1)
    expect Region.all.all(
      region => before.is_bottomed_out(region) or not bench.is_bottomed_out(region)
    )
  }

  expect not Region.all.any(region => bench.is_bottomed_out(region))
}

test "a flat mattress finishes packing even in a power cut" {
  var bench = Bench.new()
  for action in [Action.press(:pack), :power(false)] { bench.act(action) }
  bench.run(1)
  expect bench.controller.mode is :idle
}
