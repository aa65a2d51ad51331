// That every region gets its rests on a sound mattress, and what counts as one.
import ../bench { Action, Bench }
import ../dummy { Degrees, Dummy, Kilograms }
import ../layout { Region }
import ./helpers { SecondsOfCycle, longest_unrelieved, started }

// ---- Getting relief ----

test "once the mattress has filled, no region goes ten minutes without relief" (dummy: Dummy) {
  var bench = started(dummy.weight, dummy.backrest)
  bench.run(1200)
  for _ in 0..1200 {
    bench.run(1)
    expect longest_unrelieved(bench) < 600
  }
}

test "both sides get their rests, however often the panel or the power is fiddled with" {
  var bench = started(70)
  actions: List<Action> = each(
    [:press(:start)],
    [:press(:nurse), :press(:start)],
    [:power(false), :power(true)],
    [:weight(0), :press(:test), :weight(70)],
    [:weight(0), :press(:pack), :weight(70)],
  )
  seconds_between = each(1, 240)
  bench.run(1200)
  for second in 0..2400 {
    if second % seconds_between == 0 {
      for action in actions { bench.act(action) }
    }

    bench.run(1)
    expect longest_unrelieved(bench) < 600
  }
}

// ---- A dummy that moves ----

// Makes these moves over and over for an hour. Each is an angle, and how long it's held.
fn Bench.check_relief_while_moving(edit self, moves: [(Degrees, Size)]) {
  end = @seconds + 3600
  while @seconds < end {
    for (angle, seconds) in moves {
      @act(:backrest(angle))
      for _ in 0..seconds {
        @run(1)
        expect longest_unrelieved(self) < 1200
      }
    }
  }
}

type Pause = Int where 60 <= it <= 300

type Moves = List<(Degrees, Pause)> where 1 <= it.size <= 12

test "a restless sleeper gets relief too" {
  var bench = started(each(70, 250))
  seconds_between_moves = each(1, 30, 120, 300)
  bench.run(1200)
  for second in 0..7200 {
    if second % seconds_between_moves == 0 { bench.act(:backrest(second * 37 % 71)) }
    bench.run(1)
    expect longest_unrelieved(bench) < 1200
  }
}

// A pause that divides the cycle meets every rest at the same point.
test "at no point of the cycle does a backrest on a timer keep a region from relief" {
  set_time_limit(120s)
  var bench = started(each(150, 200, 250))
  angles: List<Degrees> = each([70, 0], [30, 0], [25, 70, 45, 0])
  pause = each(60, 75, 150, 300)
  bench.run(600 + 20 * each(0..30))
  bench.check_relief_while_moving(angles.map(angle => (angle, pause)))
}

test "on a sound mattress, moves a minute or more apart never cost a region 20 minutes' relief" (
  weight: Kilograms,
  start_at: SecondsOfCycle,
  moves: Moves,
) {
  var bench = Bench.new()
  bench.run(start_at)
  for action in [Action.weight(weight), :press(:start)] { bench.act(action) }
  bench.check_relief_while_moving(moves.map(((angle, pause)) => (angle, Size(pause))))
}

test "a resting group stays down through a move, unless there's a leak or its partner can't cope" {
  (weight, has_hole, stays_down) = each((250, false, true), (250, true, false), (70, false, false))
  var bench = started(weight)
  if has_hole { bench.act(:puncture(:head_b, 1)) }
  bench.run(1440)
  for action in [Action.weight(250), :backrest(70)] { bench.act(action) }
  expect not bench.valves().is_venting(:seat_a)

  var most = 0
  for _ in 0..60 {
    bench.run(1)
    most = max(most, bench.pressure(:seat_a))
  }

  expect (most == 0) == stays_down
}

test "a rest that a late move began again is finished before the group is filled" {
  var bench = started(250)
  bench.run(1500 + each(245, 270, 290))
  bench.act(:backrest(70))
  bench.run(10)
  expect bench.controller.relief.is_partway_through_rest(:seat_b)

  bench.run(55)
  expect bench.controller.relief.group_seconds(:seat_b) == 0
}

// ---- Counting the time without relief ----

test "a flat mattress is no relief, and an empty one is" {
  var bench = Bench.new()
  bench.act(:weight(70))
  bench.run(500)
  expect Region.all.all(region => bench.controller.relief.region_seconds(region) == 500)

  bench.act(:weight(0))
  bench.run(60)
  expect longest_unrelieved(bench) == 0
}

test "no action wipes the time without relief" {
  var bench = Bench.new()
  bench.act(:weight(70))
  bench.run(500)
  for action in [
    Action.power(false),
    :power(true),
    :press(:cpr),
    :press(:reset),
    :press(:nurse),
    :press(:start),
    :puncture(:seat_a, 1),
    :patch(:seat_a),
    :backrest(30),
    :acknowledge_all,
    :weight(0),
    :press(:test),
    :press(:pack),
    :weight(70),
  ] {
    bench.act(action)
    expect Region.all.all(region => bench.controller.relief.region_seconds(region) == 500)
  }
}

test "time off the mattress is no relief until it has lasted a whole minute" {
  var bench = Bench.new()
  for (weight, seconds) in [(70, 100), (0, 59), (70, 1), (0, 59)] {
    bench.act(:weight(weight))
    bench.run(seconds)
  }

  expect longest_unrelieved(bench) == 219
  bench.run(1)
  expect longest_unrelieved(bench) == 0
}
