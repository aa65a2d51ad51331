// The replies to the commands that only look.

import ./bench { Bench }
import ./layout { Region }

pub type Report = dummy

pub fn Report.reply(self, bench: Bench) -> Text {
  match self {
    :dummy => listing(Region.all.map(region => dummy_line(bench, region)))
  }
}

fn listing(lines: [Text]) -> Text { "OK {lines.size}\n{lines.join("\n")}" }

fn dummy_line(bench: Bench, region: Region) -> Text {
  "{region.name} load={thousandths(bench.dummy.load(region))}"
}

// Writes grams as kilograms, to one decimal place.
fn thousandths(amount: Size) -> Text {
  tenths = (amount + 50) / 100
  "{tenths / 10}.{tenths % 10}"
}

expect thousandths(49) == "0.0"
expect thousandths(29_950) == "30.0"
