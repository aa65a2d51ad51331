// These tests hold a bench's alarms to a slow, plain model, which shares no code with them.
import ./bench { Action, Bench }
import ./layout { Side, group_count }
import ./report { Report }

// The names, in the order that they're listed.
fn alarm_names() -> List<Text> {
  var names: List<Text> = ["emergency", "power", "idle"]
  for region in Region.all { names.push("sunk_{region.name}") }
  for region in Region.all { names.push("unrelieved_{region.name}") }
  for group in Group.all { names.push("leak_{group.name}") }
  names
}

// What the model keeps of one alarm. It's listed if `times` isn't 0.
data Noted {
  name: Text,
  since: Int = 0,
  times: Int = 0,
  holds: Bool = false,
  ended_at: Int = 0,
  silence_left: Int = 0,
}

fn Noted.is_sounding(self) -> Bool { @holds and @silence_left == 0 }

fn Noted.line(self) -> Text {
  start = "{@name} since={@since} times={@times}"
  if not @holds { return "{start} state=ended ended_at={@ended_at}" }
  if @silence_left == 0 { return "{start} state=sounding" }
  "{start} state=silenced seconds_left={@silence_left}"
}

// Someone who watches a bench, and keeps its alarms by hand.
type Model {
  bench: Bench = Bench.new(),
  noted: List<Noted> = alarm_names().map(name => Noted { name }),
  lost_pressure: [Bool; group_count] = [false; group_count],
}

// Whether each cause holds, in the order of the names.
fn Model.causes(self) -> List<Bool> {
  controller = @bench.controller
  has_dummy = @bench.dummy.weight > 0
  var causes: List<Bool> = [
    controller.mode is :emergency,
    not @bench.has_power,
    has_dummy and controller.mode is :idle,
  ]
  for region in Region.all {
    grams = (controller.scale.estimate(region) else region.heaviest) + 4000
    can_carry = Side.all.any(side => @bench.pressure(region.group(side)) >= grams * 4 / 10)
    causes.push(has_dummy and not can_carry)
  }

  for region in Region.all {
    causes.push(controller.relief.region_seconds(region) >= 2700)
  }

  causes.extend(@lost_pressure)
  causes
}

fn Model.check(edit self) {
  for at, holds in @causes() {
    edit noted = @noted[at]
    if holds and noted.times == 0 { noted.since = @bench.seconds }
    if holds and not noted.holds { noted.times += 1 }
    if noted.holds and not holds { noted.ended_at = @bench.seconds }
    noted.holds = holds
  }
}

fn Model.act(edit self, action: Action) {
  @bench.act(action) catch _ {}  // A refused action is part of the history too.
  for edit noted in @noted {
    if action is :acknowledge_all or (action is :acknowledge(alarm) and alarm.name == noted.name) {
      if noted.is_sounding() { noted.silence_left = 600 }
      if not noted.holds { noted = Noted { name: noted.name } }
    }
  }

  @check()
}

fn Model.pass_second(edit self) {
  valves = @bench.valves()
  before = Group.all.map(group => @bench.pressure(group))
  @bench.run(1)
  for at, group in Group.all {
    if valves.is_closed(group) and before[at] > 0 {
      @lost_pressure[at] = @bench.pressure(group) < before[at]
    }
  }

  for edit noted in @noted {
    if noted.silence_left > 0 { noted.silence_left -= 1 }
  }

  @check()
}

fn Model.watch(edit self, seconds: Size) -> Size {
  began = @bench.seconds
  while @bench.seconds < began + seconds and not @noted.any(noted => noted.is_sounding()) {
    @pass_second()
  }

  @bench.seconds - began
}

fn Model.listing(self) -> Text {
  lines = @noted.filter(noted => noted.times > 0).map(noted => "\n{noted.line()}")
  "OK {lines.size}{lines.join("")}"
}

// These fall on both sides of a silence's end and of the limit on time without relief.
const spans: [Size] = [0, 1, 2, 14, 60, 300, 599, 600, 601, 2699, 2700]

type SpanChoice = Int where 0 <= it < spans.size
type Step { action: Action, span: SpanChoice, is_watch: Bool }
type Steps = List<Step> where it.size <= 24

test "the alarms and the watches agree with a plain model" (is_settled: Bool, steps: Steps) {
  settling = [
    Step { action: :press(:start), span: 7, is_watch: false },
    Step { action: :weight(70), span: 7, is_watch: false },
  ]

  var bench = Bench.new(), model = Model {}
  for step in (if is_settled { settling + steps } else { steps }) {
    bench.act(step.action) catch _ {}
    model.act(step.action)
    expect Report.alarms.reply(bench) == model.listing()

    seconds = spans[step.span]
    if step.is_watch {
      expect bench.run_until_alarm(seconds) == model.watch(seconds)
    } else {
      bench.run(seconds)
      for _ in 0..seconds { model.pass_second() }
    }

    for kind in Report.all { expect kind.reply(bench) == kind.reply(model.bench) }
    expect Report.alarms.reply(bench) == model.listing()
  }
}

test "each alarm is named for its cause" {
  alarm = each(Alarm.all)
  expect alarm.name == match alarm.cause {
    :emergency => "emergency"
    :power => "power"
    :idle => "idle"
    :sunk(region) => "sunk_{region.name}"
    :unrelieved(region) => "unrelieved_{region.name}"
    :leak(group) => "leak_{group.name}"
  }

  expect alarm.name == alarm_names()[Int(alarm)]
}

test "a pinhole in a power cut raises the seat's alarm before the dummy reaches the frame" {
  var bench = Bench.new()
  for action in [Action.weight(each(1, 70, 250)), :press(:start)] { bench.act(action) }
  bench.run(1450)
  for action in [Action.power(false), :puncture(:seat_b, 1)] { bench.act(action) }

  while bench.alarms.entry(:sunk_seat)?.ended_at is not none {
    expect not bench.is_bottomed_out(:seat) and bench.seconds < 86_400
    bench.run(1)
  }

  expect not bench.is_bottomed_out(:seat)
  bench.run(86_400)
  expect bench.is_bottomed_out(:seat) and bench.alarms.is_sounding(:sunk_seat, bench.seconds)
}
