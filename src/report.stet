// The replies to the commands that only look.

import ./alarms { Alarm }
import ./bench { Bench }
import ./controller { Controller, Mode }
import ./hardware { Valves }
import ./layout { Group, Region }
import ./leak_test { Finding }

pub type Report = status | regions | groups | leaks | dummy | alarms

pub fn Report.reply(self, bench: Bench) -> Text {
  match self {
    :status => status(bench)
    :regions => listing(Region.all.map(region => region_line(bench.controller, region)))
    :groups => listing(Group.all.map(group => group_line(bench, group)))
    :leaks => leaks(bench.controller)
    :dummy => listing(Region.all.map(region => dummy_line(bench, region)))
    :alarms => listing(Alarm.all.filter_map(alarm => alarm_line(bench, alarm)))
  }
}

fn listing(lines: [Text]) -> Text {
  if lines.is_empty() { "OK 0" } else { "OK {lines.size}\n{lines.join("\n")}" }
}

fn status(bench: Bench) -> Text {
  power = if bench.has_power { "on" } else { "off" }
  "OK time={bench.seconds} power={power} mode={mode_words(bench.controller.mode)}"
}

fn mode_words(mode: Mode) -> Text {
  match mode {
    :idle => "idle"
    :testing(:filling(_)) => "testing stage=filling"
    :testing(:holding(seconds_left, _)) => "testing stage=holding seconds_left={seconds_left}"
    :packing => "packing"
    :emergency => "emergency"
    :alternating => "alternating"
    :nursing(seconds_left) => "nursing seconds_left={seconds_left}"
  }
}

fn region_line(controller: Controller, region: Region) -> Text {
  estimate = controller.scale.estimate(region).map(load => thousandths(load)) else "unknown"
  target = controller.target(region).map(pressure => thousandths(pressure)) else "none"
  unrelieved = controller.relief.region_seconds(region)
  "{region.name} estimate={estimate} target={target} unrelieved={unrelieved}"
}

fn group_line(bench: Bench, group: Group) -> Text {
  valve = valve_word(bench.valves(), group)
  "{group.name} pressure={thousandths(bench.pressure(group))} valve={valve}"
}

fn valve_word(valves: Valves, group: Group) -> Str {
  if valves.is_dumping { return "dumping" }
  if valves.is_venting(group) { return "venting" }
  if valves.pumped == group { "filling" } else { "closed" }
}

fn leaks(controller: Controller) -> Text {
  if controller.mode is :testing(_) { return "ERR still_testing" }
  findings = controller.findings else return "ERR no_result"
  listing(Group.all.map(group => finding_line(group, findings[Int(group)])))
}

fn finding_line(group: Group, finding: Finding) -> Text {
  verdict = if finding.is_leaking() { "leaking" } else { "sound" }
  "{group.name} {verdict} before={thousandths(finding.before)} after={thousandths(finding.after)}"
}

fn dummy_line(bench: Bench, region: Region) -> Text {
  load = thousandths(bench.dummy.load(region))
  on_a = thousandths(bench.load_on(region.group(:a)))
  on_b = thousandths(bench.load_on(region.group(:b)))
  bottomed_out = if bench.is_bottomed_out(region) { "yes" } else { "no" }
  "{region.name} load={load} on_a={on_a} on_b={on_b} bottomed_out={bottomed_out}"
}

// Returns none if the alarm isn't listed.
fn alarm_line(bench: Bench, alarm: Alarm) -> Text? {
  entry = try bench.alarms.entry(alarm)
  state = match entry.state(bench.seconds) {
    :sounding => "sounding"
    :silenced(seconds_left) => "silenced seconds_left={seconds_left}"
    :ended(at) => "ended ended_at={at}"
  }

  "{alarm.name} since={entry.since} times={entry.times} state={state}"
}

// Writes a load in kilograms or a pressure in mmHg, to one decimal place.
fn thousandths(amount: Size) -> Text {
  tenths = (amount + 50) / 100
  "{tenths / 10}.{tenths % 10}"
}

expect thousandths(49) == "0.0"
expect thousandths(29_950) == "30.0"
