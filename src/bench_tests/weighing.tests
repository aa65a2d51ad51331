// How close the load estimates stay to the real loads.
import ../bench { Action, Bench }
import ../dummy { Degrees, Dummy, Kilograms }
import ../layout { Group, Region, Side, region_count }
import ../mattress { Hole }
import ./helpers { Holes, make_holes, partly_packed, started }

fn Bench.has_weighed_the_dummy(self) -> Bool {
  Region.all.all(region => {
    estimate = @controller.scale.estimate(region) else return false
    (estimate - @dummy.load(region)).abs() <= 400
  })
}

fn Bench.estimate_error(self, region: Region) -> Int {
  estimate = @controller.scale.estimate(region) else panic("the {region.name} wasn't weighed")
  estimate - @dummy.load(region)
}

// ---- A sound mattress ----

test "the first fill weighs each region to within 400 g" (weight: Kilograms, backrest: Degrees) {
  var bench = started(weight, backrest)
  bench.run(160)
  expect bench.has_weighed_the_dummy()
}

test "the estimates follow a dummy that moves, and the next fills agree" (
  first: Kilograms,
  second: Dummy,
  when: u8,
) {
  var bench = started(first)
  bench.run(600 + 3 * Int(when))
  bench.act(:weight(second.weight))
  bench.act(:backrest(second.backrest))
  expect bench.has_weighed_the_dummy()

  bench.run(900)
  expect bench.has_weighed_the_dummy()
}

test "a restless sleeper doesn't come to seem heavier" {
  var bench = started(50)
  bench.run(850)
  for second in 0..7200 {
    if second % 5 == 0 { bench.act(:backrest(second % 2)) }
    bench.run(1)
  }

  for region in Region.all {
    expect bench.controller.scale.assumed_load(region) - bench.dummy.load(region) <= 1000
  }
}

test "a dummy that moves on a flat mattress is taken to be the heaviest" {
  var bench = started(70)
  bench.run(600)
  bench.act(:press(:cpr))
  bench.run(14)
  bench.act(:weight(71))
  expect Region.all.all(region => bench.controller.scale.assumed_load(region) == region.heaviest)
}

// ---- Drift beside a leak ----

type SecondsBetweenMoves = Int where 1 <= it <= 15

// Moves the backrest to and fro for two hours, and checks the estimates after every pause.
fn Bench.check_estimates_while_restless(
  edit self,
  other_angle: Degrees,
  pause: SecondsBetweenMoves,
) {
  angle = @dummy.backrest
  var flat_at = [0; region_count]
  for move in 0..7200 / pause {
    for region in Region.all {
      is_flat = Side.all.all(side => @pressure(region.group(side)) < 50)
      if is_flat { flat_at[Int(region)] = @seconds }
    }

    @act(:backrest(if move % 2 == 0 { other_angle } else { angle }))
    @run(pause)
    for region in Region.all {
      if @controller.scale.estimate(region) is some(estimate) {
        // A move may add a dozen grams, and a cycle has up to 600 moves.
        expect estimate - @dummy.load(region) <= 8000
      } else {
        // A move on a flat region loses its estimate, until its turn at the pump.
        expect @seconds - flat_at[Int(region)] <= 160
      }
    }
  }
}

test "however the dummy moves and a group leaks, no estimate drifts over 8 kg too high" (
  dummy: Dummy,
  other_angle: Degrees,
  pause: SecondsBetweenMoves,
  puncture: (Group, Hole)?,
) {
  var bench = started(dummy.weight, dummy.backrest)
  if puncture is some((group, hole)) { bench.act(:puncture(group, hole)) }
  bench.check_estimates_while_restless(other_angle, pause)
}

test "a region that a leak leaves soft is soon weighed again, however often it's moved" {
  var bench = started(0, 1)
  bench.act(:puncture(:back_b, 110))
  bench.check_estimates_while_restless(0, 1)
}

// ---- Regions that were soft when the dummy moved ----

type PackingSeconds = Int where 20 <= it <= 51

test "whatever leaks, and however soft it was when the dummy moved, each region is weighed" (
  first: Kilograms,
  second: Dummy,
  holes: Holes,
  packing_seconds: PackingSeconds,
  cut_seconds: u8,
) {
  var bench = partly_packed(packing_seconds)
  bench.act(:press(:start))
  bench.act(:power(false))
  bench.act(:weight(first))
  make_holes(edit bench, holes)

  bench.run(cut_seconds)
  for action in [Action.weight(second.weight), :backrest(second.backrest), :power(true)] {
    bench.act(action)
  }

  bench.run(600)
  for region in Region.all { expect bench.estimate_error(region).abs() <= 5000 }
}

test "a restless sleeper on a soft seat that can never rest is weighed to within 4 kg" {
  var bench = partly_packed(each(20..=50))
  bench.act(:weight(each(1, 70, 250)))
  for action in [Action.power(false), :puncture(:back_b, 1000), :puncture(:legs_a, 1000)] {
    bench.act(action)
  }

  for second in 0..300 {
    bench.act(:backrest(second * 37 % 71))
    bench.run(1)
  }

  bench.act(:power(true))
  bench.run(600)
  expect bench.estimate_error(:seat).abs() <= 4000
}
