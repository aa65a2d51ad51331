// These tests run the controller against the simulated mattress.
import ./layout { mmhg }

fn started(weight: Kilograms, backrest: Degrees = 0) -> Bench {
  var bench = Bench.new()
  bench.act(:weight(weight))
  bench.act(:backrest(backrest))
  bench.act(:press(:start))
  bench
}

test "the mattress stays flat until it's started" {
  var bench = Bench.new()
  bench.run(600)
  expect Group.all.all(group => bench.pressure(group) == 0)
}

test "every group fills to about its region's target" {
  var bench = started(each(0, 70, 250))
  bench.run(600)
  for group in Group.all {
    target = bench.controller.target(group.region) else panic("a started mattress has targets")
    expect (bench.pressure(group) - target).abs() <= 3 * mmhg
  }
}
