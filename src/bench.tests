// These tests run the controller against the simulated mattress, in its basic modes. Every other
// subject has a file in bench_tests/.
import ./bench_tests/helpers { longest_unrelieved, started }
import ./layout { mmhg }

// ---- Alternating ----

test "the mattress stays flat until it's started" {
  var bench = Bench.new()
  bench.run(600)
  expect Group.all.all(group => bench.pressure(group) == 0)
}

test "at the end of each half cycle, one side is flat and the other is at about its target" {
  var bench = started(each(0, 70, 250), each(0, 70))
  bench.run(1200)
  for resting in Side.all {
    bench.run(300)
    for region in Region.all {
      target = bench.controller.target(region) else panic("a started mattress has targets")
      group = region.group(resting)
      expect bench.pressure(group) == 0
      expect (bench.pressure(group.partner()) - target).abs() <= 3 * mmhg
    }
  }
}

test "once the mattress has filled, the dummy never bottoms out" {
  var bench = started(each(1, 70, 250), each(0, 70))
  bench.run(600)
  for _ in 0..3600 {
    bench.run(1)
    expect not Region.all.any(region => bench.is_bottomed_out(region))
  }
}

test "a region is bottomed out until one of its groups has 0.4 mmHg for each kg" {
  var bench = started(250)  // 20 kg of this is on the head, whose `a` group is filled first.
  bench.run(7)
  expect bench.pressure(:head_a) == 7700 and bench.is_bottomed_out(:head)
  bench.run(1)
  expect bench.pressure(:head_a) == 8800 and not bench.is_bottomed_out(:head)
}

// ---- Nursing mode, power cuts and CPR ----

test "nursing mode makes every group extra firm, and relief resumes after it" {
  var bench = started(each(0, 70, 250))
  bench.run(each(0, 1000))
  bench.act(:press(:nurse))
  bench.run(1199)
  expect Group.all.all(group => bench.pressure(group) >= 92 * mmhg)

  bench.run(900)
  expect longest_unrelieved(bench) < 600
}

test "a power cut holds the air at any point of the cycle, and alternation resumes" (when: u8) {
  var bench = started(70)
  bench.run(3 * Int(when))
  held = bench.readings().pressures
  bench.act(:power(false))
  bench.run(1000)
  expect bench.readings().pressures == held
  expect longest_unrelieved(bench) >= 1000

  bench.act(:power(true))
  bench.run(1200)
  expect longest_unrelieved(bench) < 600
}

test "in a power cut, a punctured group that was being let down loses only what its hole lets out" {
  var bench = started(70)
  bench.run(1200)
  while bench.mattress.air_in(:seat_a) > 20_000 and bench.seconds < 1500 { bench.run(1) }
  expect bench.valves().is_venting(:seat_a)

  bench.act(:puncture(:seat_a, 1))
  bench.act(:power(false))
  held = bench.mattress.air_in(:seat_a)
  expect 10_000 < held <= 20_000  // A ten-thousandth of this rounds up to 2.

  bench.run(100)
  expect bench.valves() == Valves {}
  expect bench.mattress.air_in(:seat_a) == held - 200
}

test "CPR empties the mattress from any mode, with or without power" {
  var bench = started(250)
  bench.act(:press(each(Command.start, Command.nurse)))
  bench.run(1000)
  bench.act(:power(each(true, false)))
  bench.act(:press(:cpr))
  bench.run(1)
  bench.act(:power(each(true, false)))
  bench.run(13)
  expect Group.all.all(group => bench.pressure(group) == 0)

  // The end of nursing mode's time doesn't bring alternation back.
  bench.run(1200)
  expect bench.controller.mode is :emergency
}
