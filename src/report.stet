// The replies to the commands that only look.

import ./bench { Bench }
import ./layout { Group, Region }

pub type Report = status | groups | dummy

pub fn Report.reply(self, bench: Bench) -> Text {
  match self {
    :status => "OK time={bench.seconds} mode={bench.controller.mode}"
    :groups => listing(Group.all.map(group => group_line(bench, group)))
    :dummy => listing(Region.all.map(region => dummy_line(bench, region)))
  }
}

fn listing(lines: [Text]) -> Text { "OK {lines.size}\n{lines.join("\n")}" }

fn group_line(bench: Bench, group: Group) -> Text {
  valve = if bench.valves().pumped == group { "filling" } else { "closed" }
  "{group.name} pressure={thousandths(bench.pressure(group))} valve={valve}"
}

fn dummy_line(bench: Bench, region: Region) -> Text {
  "{region.name} load={thousandths(bench.dummy.load(region))}"
}

// Writes a load in kilograms or a pressure in mmHg, to one decimal place.
fn thousandths(amount: Size) -> Text {
  tenths = (amount + 50) / 100
  "{tenths / 10}.{tenths % 10}"
}

expect thousandths(49) == "0.0"
expect thousandths(29_950) == "30.0"
