// All that passes between the controller and the mattress, and the figures from its data sheet.

import ./layout { Group, Pressure, group_count }

// How much a second of pumping raises the pressure of a group that has no load on it.
pub const pump_rate = 1000

// A load squeezes the cells, so that the same air has more pressure. This many grams would double
// it.
pub const doubling_load = 200_000

// What the controller's sensors show. A mat tells it whether anyone is there, but not their weight.
pub data Readings { pressures: [Pressure; group_count], is_occupied: Bool, has_power: Bool }

pub fn Readings.pressure(self, group: Group) -> Pressure { @pressures[Int(group)] }

pub fn Readings.is_flat(self) -> Bool {
  claim result == every group: Group { @pressure(group) == 0 }

  Group.all.all(group => @pressure(group) == 0)
}

// How the controller sets the valves for one second. By default they're all closed.
pub data Valves {
  pumped: Group? = none,  // There's one pump, and it fills one group at a time.
  vents: [Bool; group_count] = [false; group_count],
  is_dumping: Bool = false,  // The emergency valve empties every group at once, and needs no power.
}

pub fn Valves.is_venting(self, group: Group) -> Bool { @vents[Int(group)] }

pub fn Valves.is_closed(self, group: Group) -> Bool {
  not @is_dumping and not @is_venting(group) and @pumped != group
}
