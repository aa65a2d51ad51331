// How the air goes in packing, and what happens if it is interrupted.
import ../bench { Action, Bench }
import ../hardware { Valves }
import ../layout { Group, Region, group_count }
import ./helpers { Holes, back_from_loan, hole_in, make_holes, partly_packed }

// A plain model of one second of packing: the group's holes, and then a resting group's vent.
fn air_after_packing(air: Int, holes: Int) -> Int {
  left = air * (10_000 - holes) / 10_000
  max(left - left / 12 - 100, 0)
}

test "after any use, packing agrees with a plain model, and changes nothing but the air" (
  history: List<(Action, u8)>,
  holes: Holes,
) {
  var bench = back_from_loan(history)
  if each(false, true) {
    _ = bench.act(:press(:nurse)) catch :already_nursing {}
  }

  bench.run(each(0, 1100))
  for group in Group.all { bench.act(:patch(group)) }
  make_holes(edit bench, holes)
  sizes = Group.all.map(group => hole_in(holes, group).map(size => Int(size)) else 0)

  before = bench
  if bench.controller.mode is not :packing { bench.act(:press(:pack)) }
  var air: List<Int> = Group.all.map(group => Int(bench.mattress.air_in(group)))
  loop {
    expect bench.controller.mode is :packing and bench.seconds < before.seconds + 60
    expect bench.valves() == Valves { pumped: none, vents: [true; group_count] }
    bench.run(1)
    for at, group in Group.all {
      air[at] = air_after_packing(air[at], sizes[at])
      expect bench.mattress.air_in(group) == air[at]
    }

    if air.all(left => left == 0) { break }
  }

  expect bench.controller.mode is :idle and bench.valves() == Valves {}
  expect bench.controller.findings == before.controller.findings
  for region in Region.all {
    expect bench.controller.scale.estimate(region) == before.controller.scale.estimate(region)
  }

  for at, group in Group.all { expect bench.mattress.is_punctured(group) == (sizes[at] > 0) }
}

test "whenever a sleeper interrupts packing, no more regions sink, and the rest are lifted" {
  var bench = partly_packed(each(0..=50))
  bench.act(:weight(each(1, 70, 250)))
  for _ in 0..600 {
    before = bench
    bench.run(1)
    expect Region.all.all(
      region => before.is_bottomed_out(region) or not bench.is_bottomed_out(region)
    )
  }

  expect not Region.all.any(region => bench.is_bottomed_out(region))
}

test "a flat mattress finishes packing even in a power cut" {
  var bench = Bench.new()
  for action in [Action.press(:pack), :power(false)] { bench.act(action) }
  bench.run(1)
  expect bench.controller.mode is :idle
}
