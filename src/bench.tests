// These tests run the controller against the simulated mattress.
import ./bench_tests/helpers {
  Holes, SecondsOfCycle, back_from_loan, hole_in, hole_sizes, longest_unrelieved, make_holes,
  partly_packed, started,
}
import ./layout { group_count, mmhg, region_count }

test "the mattress stays flat until it's started" {
  var bench = Bench.new()
  bench.run(600)
  expect Group.all.all(group => bench.pressure(group) == 0)
}

test "at the end of each half cycle, one side is flat and the other is at about its target" {
  var bench = started(each(0, 70, 250), each(0, 70))
  bench.run(1200)
  for resting in Side.all {
    bench.run(300)
    for region in Region.all {
      target = bench.controller.target(region) else panic("a started mattress has targets")
      group = region.group(resting)
      expect bench.pressure(group) == 0
      expect (bench.pressure(group.partner()) - target).abs() <= 3 * mmhg
    }
  }
}

test "once the mattress has filled, the dummy never bottoms out" {
  var bench = started(each(1, 70, 250), each(0, 70))
  bench.run(600)
  for _ in 0..3600 {
    bench.run(1)
    expect not Region.all.any(region => bench.is_bottomed_out(region))
  }
}

test "a region is bottomed out until one of its groups has 0.4 mmHg for each kg" {
  var bench = started(250)  // 20 kg of this is on the head, whose `a` group is filled first.
  bench.run(7)
  expect bench.pressure(:head_a) == 7700 and bench.is_bottomed_out(:head)
  bench.run(1)
  expect bench.pressure(:head_a) == 8800 and not bench.is_bottomed_out(:head)
}

fn Bench.has_weighed_the_dummy(self) -> Bool {
  Region.all.all(region => {
    estimate = @controller.scale.estimate(region) else return false
    (estimate - @dummy.load(region)).abs() <= 400
  })
}

test "the first fill weighs each region to within 400 g" (weight: Kilograms, backrest: Degrees) {
  var bench = started(weight, backrest)
  bench.run(160)
  expect bench.has_weighed_the_dummy()
}

test "the estimates follow a dummy that moves, and the next fills agree" (
  first: Kilograms,
  second: Dummy,
  when: u8,
) {
  var bench = started(first)
  bench.run(600 + 3 * Int(when))
  bench.act(:weight(second.weight))
  bench.act(:backrest(second.backrest))
  expect bench.has_weighed_the_dummy()

  bench.run(900)
  expect bench.has_weighed_the_dummy()
}

test "a restless sleeper doesn't come to seem heavier" {
  var bench = started(50)
  bench.run(850)
  for second in 0..7200 {
    if second % 5 == 0 { bench.act(:backrest(second % 2)) }
    bench.run(1)
  }

  for region in Region.all {
    expect bench.controller.scale.assumed_load(region) - bench.dummy.load(region) <= 1000
  }
}

type SecondsBetweenMoves = Int where 1 <= it <= 15

// Moves the backrest to and fro for two hours, and checks the estimates after every pause.
fn Bench.check_estimates_while_restless(
  edit self,
  other_angle: Degrees,
  pause: SecondsBetweenMoves,
) {
  angle = @dummy.backrest
  var flat_at = [0; region_count]
  for move in 0..7200 / pause {
    for region in Region.all {
      is_flat = Side.all.all(side => @pressure(region.group(side)) < 50)
      if is_flat { flat_at[Int(region)] = @seconds }
    }

    @act(:backrest(if move % 2 == 0 { other_angle } else { angle }))
    @run(pause)
    for region in Region.all {
      if @controller.scale.estimate(region) is some(estimate) {
        // A move may add a dozen grams, and a cycle has up to 600 moves.
        expect estimate - @dummy.load(region) <= 8000
      } else {
        // A move on a flat region loses its estimate, until its turn at the pump.
        expect @seconds - flat_at[Int(region)] <= 160
      }
    }
  }
}

test "however the dummy moves and a group leaks, no estimate drifts over 8 kg too high" (
  dummy: Dummy,
  other_angle: Degrees,
  pause: SecondsBetweenMoves,
  puncture: (Group, Hole)?,
) {
  var bench = started(dummy.weight, dummy.backrest)
  if puncture is some((group, hole)) { bench.act(:puncture(group, hole)) }
  bench.check_estimates_while_restless(other_angle, pause)
}

test "a region that a leak leaves soft is soon weighed again, however often it's moved" {
  var bench = started(0, 1)
  bench.act(:puncture(:back_b, 110))
  bench.check_estimates_while_restless(0, 1)
}

test "a dummy that moves on a flat mattress is taken to be the heaviest" {
  var bench = started(70)
  bench.run(600)
  bench.act(:press(:cpr))
  bench.run(14)
  bench.act(:weight(71))
  expect Region.all.all(region => bench.controller.scale.assumed_load(region) == region.heaviest)
}

test "once the mattress has filled, no region goes ten minutes without relief" (dummy: Dummy) {
  var bench = started(dummy.weight, dummy.backrest)
  bench.run(1200)
  for _ in 0..1200 {
    bench.run(1)
    expect longest_unrelieved(bench) < 600
  }
}

test "a restless sleeper gets relief too" {
  var bench = started(each(70, 250))
  seconds_between_moves = each(1, 30, 120, 300)
  bench.run(1200)
  for second in 0..7200 {
    if second % seconds_between_moves == 0 { bench.act(:backrest(second * 37 % 71)) }
    bench.run(1)
    expect longest_unrelieved(bench) < 1200
  }
}

// Makes these moves over and over for an hour. Each is an angle, and how long it's held.
fn Bench.check_relief_while_moving(edit self, moves: [(Degrees, Size)]) {
  end = @seconds + 3600
  while @seconds < end {
    for (angle, seconds) in moves {
      @act(:backrest(angle))
      for _ in 0..seconds {
        @run(1)
        expect longest_unrelieved(self) < 1200
      }
    }
  }
}

// A pause that divides the cycle meets every rest at the same point.
test "at no point of the cycle does a backrest on a timer keep a region from relief" {
  set_time_limit(120s)
  var bench = started(each(150, 200, 250))
  angles: List<Degrees> = each([70, 0], [30, 0], [25, 70, 45, 0])
  pause = each(60, 75, 150, 300)
  bench.run(600 + 20 * each(0..30))
  bench.check_relief_while_moving(angles.map(angle => (angle, pause)))
}

type Pause = Int where 60 <= it <= 300
type Moves = List<(Degrees, Pause)> where 1 <= it.size <= 12

test "on a sound mattress, moves a minute or more apart never cost a region 20 minutes' relief" (
  weight: Kilograms,
  start_at: SecondsOfCycle,
  moves: Moves,
) {
  var bench = Bench.new()
  bench.run(start_at)
  for action in [Action.weight(weight), :press(:start)] { bench.act(action) }
  bench.check_relief_while_moving(moves.map(((angle, pause)) => (angle, Size(pause))))
}

test "both sides get their rests, however often the panel or the power is fiddled with" {
  var bench = started(70)
  actions: List<Action> = each(
    [:press(:start)],
    [:press(:nurse), :press(:start)],
    [:power(false), :power(true)],
    [:weight(0), :press(:test), :weight(70)],
    [:weight(0), :press(:pack), :weight(70)],
  )
  seconds_between = each(1, 240)
  bench.run(1200)
  for second in 0..2400 {
    if second % seconds_between == 0 {
      for action in actions { bench.act(action) }
    }

    bench.run(1)
    expect longest_unrelieved(bench) < 600
  }
}

test "a flat mattress is no relief, and an empty one is" {
  var bench = Bench.new()
  bench.act(:weight(70))
  bench.run(500)
  expect Region.all.all(region => bench.controller.relief.region_seconds(region) == 500)

  bench.act(:weight(0))
  bench.run(60)
  expect longest_unrelieved(bench) == 0
}

test "no action wipes the time without relief" {
  var bench = Bench.new()
  bench.act(:weight(70))
  bench.run(500)
  for action in [
    Action.power(false),
    :power(true),
    :press(:cpr),
    :press(:reset),
    :press(:nurse),
    :press(:start),
    :puncture(:seat_a, 1),
    :patch(:seat_a),
    :backrest(30),
    :acknowledge_all,
    :weight(0),
    :press(:test),
    :press(:pack),
    :weight(70),
  ] {
    bench.act(action)
    expect Region.all.all(region => bench.controller.relief.region_seconds(region) == 500)
  }
}

test "time off the mattress is no relief until it has lasted a whole minute" {
  var bench = Bench.new()
  for (weight, seconds) in [(70, 100), (0, 59), (70, 1), (0, 59)] {
    bench.act(:weight(weight))
    bench.run(seconds)
  }

  expect longest_unrelieved(bench) == 219
  bench.run(1)
  expect longest_unrelieved(bench) == 0
}

test "nursing mode makes every group extra firm, and relief resumes after it" {
  var bench = started(each(0, 70, 250))
  bench.run(each(0, 1000))
  bench.act(:press(:nurse))
  bench.run(1199)
  expect Group.all.all(group => bench.pressure(group) >= 92 * mmhg)

  bench.run(900)
  expect longest_unrelieved(bench) < 600
}

test "a power cut holds the air at any point of the cycle, and alternation resumes" (when: u8) {
  var bench = started(70)
  bench.run(3 * Int(when))
  held = bench.readings().pressures
  bench.act(:power(false))
  bench.run(1000)
  expect bench.readings().pressures == held
  expect longest_unrelieved(bench) >= 1000

  bench.act(:power(true))
  bench.run(1200)
  expect longest_unrelieved(bench) < 600
}

test "in a power cut, a punctured group that was being let down loses only what its hole lets out" {
  var bench = started(70)
  bench.run(1200)
  while bench.mattress.air_in(:seat_a) > 20_000 and bench.seconds < 1500 { bench.run(1) }
  expect bench.valves().is_venting(:seat_a)

  bench.act(:puncture(:seat_a, 1))
  bench.act(:power(false))
  held = bench.mattress.air_in(:seat_a)
  expect 10_000 < held <= 20_000  // A ten-thousandth of this rounds up to 2.

  bench.run(100)
  expect bench.valves() == Valves {}
  expect bench.mattress.air_in(:seat_a) == held - 200
}

test "CPR empties the mattress from any mode, with or without power" {
  var bench = started(250)
  bench.act(:press(each(Command.start, Command.nurse)))
  bench.run(1000)
  bench.act(:power(each(true, false)))
  bench.act(:press(:cpr))
  bench.run(1)
  bench.act(:power(each(true, false)))
  bench.run(13)
  expect Group.all.all(group => bench.pressure(group) == 0)

  // The end of nursing mode's time doesn't bring alternation back.
  bench.run(1200)
  expect bench.controller.mode is :emergency
}

test "a gash stops its neighbors from resting, and the rest of the mattress carries on" {
  var bench = started(100)
  bench.act(:puncture(:seat_a, 1000))
  bench.run(1200)
  for _ in 0..1800 {
    bench.run(1)
    expect not bench.valves().is_venting(:back_b) and not bench.valves().is_venting(:seat_b)
    expect not Region.all.any(region => bench.is_bottomed_out(region))
    expect bench.controller.relief.region_seconds(:head) < 600
    expect bench.controller.relief.region_seconds(:legs) < 600
  }

  expect bench.controller.relief.region_seconds(:seat) == 3000
  bench.act(:patch(:seat_a))
  bench.run(1200)
  expect longest_unrelieved(bench) < 600
}

test "seven gashes don't keep the pump from the eighth group, whatever is done meanwhile" {
  actions: List<Action> = each(
    [],
    [:weight(0), :weight(70)],
    [:backrest(70), :backrest(0)],
    [:power(false), :power(true)],
    [:press(:start)],
    [:press(:nurse), :press(:start)],
    [:weight(0), :press(:pack), :weight(70)],
    [:patch(:head_a), :puncture(:head_a, 1000)],
  )
  var bench = started(70)
  for group in Group.all {
    if group is not :legs_b { bench.act(:puncture(group, 1000)) }
  }

  for _ in 0..160 {
    for action in actions { bench.act(action) }
    bench.run(1)
  }

  expect bench.mattress.air_in(:legs_b) == 20 * mmhg
}

test "a resting group is filled again when its partner bursts" {
  var bench = started(100)
  bench.run(1450)
  expect bench.pressure(:seat_a) == 0

  bench.act(:puncture(:seat_b, 1000))
  bench.run(60)
  expect bench.can_carry(:seat_a)
}

test "a resting group stays down through a move, unless there's a leak or its partner can't cope" {
  (weight, has_hole, stays_down) = each((250, false, true), (250, true, false), (70, false, false))
  var bench = started(weight)
  if has_hole { bench.act(:puncture(:head_b, 1)) }
  bench.run(1440)
  for action in [Action.weight(250), :backrest(70)] { bench.act(action) }
  expect not bench.valves().is_venting(:seat_a)

  var most = 0
  for _ in 0..60 {
    bench.run(1)
    most = max(most, bench.pressure(:seat_a))
  }

  expect (most == 0) == stays_down
}

test "a rest that a late move began again is finished before the group is filled" {
  var bench = started(250)
  bench.run(1500 + each(245, 270, 290))
  bench.act(:backrest(70))
  bench.run(10)
  expect bench.controller.relief.is_partway_through_rest(:seat_b)

  bench.run(55)
  expect bench.controller.relief.group_seconds(:seat_b) == 0
}

test "a group isn't let down beside a partner that leaks too fast to wait for the pump" {
  var bench = started(70)
  bench.run(1200)
  bench.act(:puncture(:seat_b, 200))
  bench.run(600)
  for _ in 0..1200 {
    bench.run(1)
    expect not bench.is_bottomed_out(:seat)
  }
}

test "a leak that's too fast costs only its own region's relief, and only until it's patched" {
  (hole, is_relieved) = each((Hole(54), true), (Hole(56), false))
  var bench = started(70)
  bench.act(:puncture(Region.seat.group(each(Side.all)), hole))
  bench.run(3600)
  for region in Region.all {
    is_recent = bench.controller.relief.region_seconds(region) < 600
    expect is_recent == (is_relieved or region is not :seat)
  }

  for side in Side.all { bench.act(:patch(Region.seat.group(side))) }
  bench.run(900)
  expect longest_unrelieved(bench) < 600
}

test "nursing pressure comes down afterwards, beside a leak of any size" {
  var bench = started(each(1, 70, 250))
  bench.act(:puncture(each(Group.all), each(1, 20, 60, 100, 150, 400, 1000)))
  bench.run(600)
  bench.act(:press(:nurse))
  bench.run(1200 + 900)
  for group in Group.all {
    target = bench.controller.target(group.region) else panic("a started mattress has targets")
    expect bench.pressure(group) <= target + 3 * mmhg
  }
}

test "whatever leaks, nursing pressure is gone within ten minutes, and never too much of it" (
  dummy: Dummy,
  holes: Holes,
  nurse_at: u8,
) {
  var bench = started(dummy.weight, dummy.backrest)
  bench.run(3 * Int(nurse_at))
  bench.act(:press(:nurse))
  bench.run(1199)
  make_holes(edit bench, holes)

  bench.run(1)
  var too_firm = Group.all.filter(group => bench.is_too_firm(group))
  for _ in 0..600 {
    shedding = too_firm.filter(group => bench.valves().is_venting(group))
    bench.run(1)
    expect shedding.all(group => bench.can_carry(group))
    too_firm.retain(group => bench.is_too_firm(group))
  }

  expect too_firm == []
}

fn Bench.is_too_firm(self, group: Group) -> Bool {
  target = @controller.target(group.region) else panic("a started mattress has targets")
  @pressure(group) > target + 3 * mmhg
}

fn Bench.estimate_error(self, region: Region) -> Int {
  estimate = @controller.scale.estimate(region) else panic("the {region.name} wasn't weighed")
  estimate - @dummy.load(region)
}

type PackingSeconds = Int where 20 <= it <= 51

test "whatever leaks, and however soft it was when the dummy moved, each region is weighed" (
  first: Kilograms,
  second: Dummy,
  holes: Holes,
  packing_seconds: PackingSeconds,
  cut_seconds: u8,
) {
  var bench = partly_packed(packing_seconds)
  bench.act(:press(:start))
  bench.act(:power(false))
  bench.act(:weight(first))
  make_holes(edit bench, holes)

  bench.run(cut_seconds)
  for action in [Action.weight(second.weight), :backrest(second.backrest), :power(true)] {
    bench.act(action)
  }

  bench.run(600)
  for region in Region.all { expect bench.estimate_error(region).abs() <= 5000 }
}

test "a restless sleeper on a soft seat that can never rest is weighed to within 4 kg" {
  var bench = partly_packed(each(20..=50))
  bench.act(:weight(each(1, 70, 250)))
  for action in [Action.power(false), :puncture(:back_b, 1000), :puncture(:legs_a, 1000)] {
    bench.act(action)
  }

  for second in 0..300 {
    bench.act(:backrest(second * 37 % 71))
    bench.run(1)
  }

  bench.act(:power(true))
  bench.run(600)
  expect bench.estimate_error(:seat).abs() <= 4000
}

test "however soft two holes have left the seat, it rests unless they're too fast" {
  var bench = partly_packed(each(20..=50))
  hole: Hole = each(1, 20, 45)
  for side in Side.all { bench.act(:puncture(Region.seat.group(side), hole)) }
  bench.act(:weight(70))
  bench.run(1800)
  expect longest_unrelieved(bench) < 600
}

// A sound group could carry the load by itself, so only the controller's choices can sink it.
test "whatever else leaks, a region that has a sound group never bottoms out" (
  dummy: Dummy,
  leaky_sides: [Side?; region_count],
  nurse_at: u8?,
) {
  hole = each(hole_sizes)
  var bench = started(dummy.weight, dummy.backrest)
  for region in Region.all {
    if leaky_sides[Int(region)] is some(side) { bench.act(:puncture(region.group(side), hole)) }
  }

  bench.run(1200)
  for second in 0..1200 {
    // Nursing mode has every group ask for the pump at once.
    if nurse_at is some(at) and second == 3 * Int(at) { bench.act(:press(:nurse)) }
    bench.run(1)
    expect not Region.all.any(region => bench.is_bottomed_out(region))
  }
}

fn Bench.leak_alarms(self) -> List<Group> {
  Alarm.all.filter_map(alarm => {
    if alarm.cause is :leak(group) and @alarms.is_raised(alarm) { group } else { none }
  })
}

test "after ten minutes, the groups with holes have leak alarms, and no others" (
  dummy: Dummy,
  holes: Holes,
  punctured_at: SecondsOfCycle,
) {
  var bench = started(dummy.weight, dummy.backrest)
  bench.run(each(0, 1200) + punctured_at)
  make_holes(edit bench, holes)

  bench.run(600)
  expect bench.leak_alarms() == Group.all.filter(group => hole_in(holes, group) is not none)
}

test "a gash that has the pump to itself raises its alarm, whenever it's made" {
  var bench = started(70)
  for group in [Group.back_a, :seat_a] { bench.act(:puncture(group, 350)) }
  bench.run(3600 + each(0..600))
  bench.act(:puncture(:legs_b, 1000))
  bench.run(600)
  expect bench.leak_alarms() == [:back_a, :seat_a, :legs_b]
}

test "the pump keeps up with a pinhole in every group" (dummy: Dummy) {
  var bench = started(dummy.weight, dummy.backrest)
  for group in Group.all { bench.act(:puncture(group, 2)) }
  bench.run(1200)
  for _ in 0..1200 {
    bench.run(1)
    expect longest_unrelieved(bench) < 600
  }
}

// Runs a whole leak test, which takes at most 20 minutes, and returns the groups that it blames.
fn Bench.find_leaks(edit self) -> List<Group> {
  @act(:press(:test))
  @run(1200)
  @blamed()
}

fn Bench.blamed(self) -> List<Group> {
  findings = @controller.findings else panic("the leak test didn't finish")
  Group.all.filter(group => findings[Int(group)].is_leaking())
}

test "the leak test finds exactly the punctured groups, for every set of them" {
  set = each(0..256)
  hole: Hole = each(1, 1000)
  punctured = Group.all.filter(group => (set >> Int(group)) % 2 == 1)
  var bench = Bench.new()
  for group in punctured { bench.act(:puncture(group, hole)) }
  expect bench.find_leaks() == punctured
}

test "after any use, the leak test finds exactly the punctured groups" (
  history: List<(Action, u8)>,
) {
  var bench = back_from_loan(history)
  bench.act(:press(:start))
  expect bench.find_leaks() == Group.all.filter(group => bench.mattress.is_punctured(group))
}

test "a pinhole that's made just as the groups are isolated is found" {
  var bench = Bench.new()
  bench.act(:press(:test))
  while bench.controller.mode is :testing(:filling(_)) { bench.run(1) }
  bench.act(:puncture(:back_a, 1))
  bench.run(300)
  expect bench.blamed() == [:back_a]
}

test "a pinhole that's made late in the isolation is found" {
  var bench = Bench.new()
  bench.act(:press(:test))
  bench.run(690)
  bench.act(:puncture(:seat_a, 1))
  bench.run(200)
  findings = bench.controller.findings else panic("the leak test didn't finish")
  expect findings[Int(Group.seat_a)].after < findings[Int(Group.seat_a)].before
  expect bench.blamed() == [:seat_a]
}

test "a leak test that's interrupted has no result, not even the one before" {
  var bench = Bench.new()
  expect bench.find_leaks().is_empty()

  bench.act(:press(:test))
  bench.run(100)
  bench.act(
    each(
      Action.weight(1),
      :power(false),
      :press(:start),
      :press(:nurse),
      :press(:pack),
      :press(:cpr),
    )
  )
  bench.run(1200)
  expect bench.controller.findings is none
}

// A plain model of one second of packing: the group's holes, and then a resting group's vent.
fn air_after_packing(air: Int, holes: Int) -> Int {
  left = air * (10_000 - holes) / 10_000
  max(left - left / 12 - 100, 0)
}

test "after any use, packing agrees with a plain model, and changes nothing but the air" (
  history: List<(Action, u8)>,
  holes: Holes,
) {
  var bench = back_from_loan(history)
  if each(false, true) {
    _ = bench.act(:press(:nurse)) catch :already_nursing {}
  }

  bench.run(each(0, 1100))
  for group in Group.all { bench.act(:patch(group)) }
  make_holes(edit bench, holes)
  sizes = Group.all.map(group => hole_in(holes, group).map(size => Int(size)) else 0)

  before = bench
  if bench.controller.mode is not :packing { bench.act(:press(:pack)) }
  var air: List<Int> = Group.all.map(group => Int(bench.mattress.air_in(group)))
  loop {
    expect bench.controller.mode is :packing and bench.seconds < before.seconds + 60
    expect bench.valves() == Valves { pumped: none, vents: [true; group_count] }
    bench.run(1)
    for at, group in Group.all {
      air[at] = air_after_packing(air[at], sizes[at])
      expect bench.mattress.air_in(group) == air[at]
    }

    if air.all(left => left == 0) { break }
  }

  expect bench.controller.mode is :idle and bench.valves() == Valves {}
  expect bench.controller.findings == before.controller.findings
  for region in Region.all {
    expect bench.controller.scale.estimate(region) == before.controller.scale.estimate(region)
  }

  for at, group in Group.all { expect bench.mattress.is_punctured(group) == (sizes[at] > 0) }
}

test "whenever a sleeper interrupts packing, no more regions sink, and the rest are lifted" {
  var bench = partly_packed(each(0..=50))
  bench.act(:weight(each(1, 70, 250)))
  for _ in 0..600 {
    before = bench
    bench.run(1)
    expect Region.all.all(
      region => before.is_bottomed_out(region) or not bench.is_bottomed_out(region)
    )
  }

  expect not Region.all.any(region => bench.is_bottomed_out(region))
}

test "a flat mattress finishes packing even in a power cut" {
  var bench = Bench.new()
  for action in [Action.press(:pack), :power(false)] { bench.act(action) }
  bench.run(1)
  expect bench.controller.mode is :idle
}
