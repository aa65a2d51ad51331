// What the tests share that run the controller against the simulated mattress, with no server.
import ../bench { Action, Bench }
import ../dummy { Degrees, Kilograms }
import ../layout { Group, Region, group_count }
import ../mattress { Hole }

// ---- Benches to start from ----

pub fn started(weight: Kilograms, backrest: Degrees = 0) -> Bench {
  var bench = Bench.new()
  bench.act(:weight(weight))
  bench.act(:backrest(backrest))
  bench.act(:press(:start))
  bench
}

// A firm mattress that has then been packing for this long. It's flat after 51 seconds.
pub fn partly_packed(seconds: Size) -> Bench {
  var bench = Bench.new()
  bench.act(:press(:nurse))
  bench.run(1000)
  bench.act(:press(:pack))
  bench.run(seconds)
  bench
}

// A mattress that has been through this, and is now empty, has power and is in no emergency.
pub fn back_from_loan(history: [(Action, u8)]) -> Bench {
  var bench = started(70)
  for (action, seconds) in history {
    bench.act(action) catch _ {}  // A refused action is part of the history too.
    bench.run(seconds)
  }

  for action in [Action.weight(0), :power(true)] { bench.act(action) }
  if bench.controller.mode is :emergency {
    bench.run(14)
    bench.act(:press(:reset))
  }

  bench
}

// ---- Holes ----

// Sizes from a pinhole to a gash, since drawn numbers would seldom fall in the middle.
pub const hole_sizes: [Hole] = [1, 5, 10, 15, 20, 30, 40, 60, 80, 100, 150, 200, 300, 400, 1000]

pub type HoleChoice = Int where 0 <= it < hole_sizes.size

// Which of `hole_sizes` each group has, if any.
pub type Holes = [HoleChoice?; group_count]

pub fn hole_in(holes: Holes, group: Group) -> Hole? { hole_sizes[try holes[Int(group)]] }

pub fn make_holes(edit bench: Bench, holes: Holes) {
  for group in Group.all {
    if hole_in(holes, group) is some(hole) { bench.act(:puncture(group, hole)) }
  }
}

// ---- Time ----

pub type SecondsOfCycle = Int where 0 <= it < 600

pub fn longest_unrelieved(bench: Bench) -> Size {
  times = Region.all.map(region => bench.controller.relief.region_seconds(region))
  times.max() else panic("no regions")
}
