// The mattress's controller. Each second it sets the valves, going only by its sensors.

import ./hardware { Readings, Valves }
import ./layout { Group, Pressure, Region, for_each_group }
import ./pressures
import ./pump { Demand, Pump }

pub type Mode = idle | alternating

// The buttons on the controller's panel.
pub type Command = start

pub type Controller { pub readonly mode: Mode = :idle, pump: Pump = Pump.new() }

pub fn Controller.new() -> Controller { Controller {} }

pub fn Controller.obey(edit self, command: Command) {
  match command {
    :start => @mode = :alternating
  }
}

// How the valves are set for the next second.
pub fn Controller.valves(self, readings: Readings) -> Valves {
  Valves { pumped: @pump.choose(for_each_group(group => @demand(group, readings))) }
}

// What the region's groups are filled to, or none if they aren't being filled.
pub fn Controller.target(self, region: Region) -> Pressure? {
  match @mode {
    :idle => none
    :alternating => pressures.target(region.heaviest)
  }
}

fn Controller.demand(self, group: Group, readings: Readings) -> Demand {
  pump.demand(readings.pressure(group), @target(group.region) else return :full)
}

// Takes note of a second that has passed with these valves.
pub fn Controller.finish_second(edit self, valves: Valves) { @pump.record(valves.pumped) }
