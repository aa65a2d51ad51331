// The air in the cells. This simulates the hardware, and makes no decisions.

import ./dummy { Dummy }
import ./hardware { Valves, doubling_load, pump_rate }
import ./layout { Group, Load, Pressure, for_each_group, group_count, mmhg }

// The pump can't push against more than this.
const stall_pressure = 110 * mmhg

// The air that each group loses in a second through the emergency valve.
const dump_rate = 8000

// An amount of air, measured by the pressure that it would have with no load.
pub type Air = Int where 0 <= it <= stall_pressure + pump_rate

// The size of a hole, as the ten-thousandths of its group's air that it lets out each second.
pub type Hole = Int where 1 <= it <= 1000

// The sizes of a group's holes add up to this.
pub type Leak = Int where 0 <= it <= 1000

pub data TooManyHoles {}

pub type Mattress {
  air: [Air; group_count] = [0; group_count],
  leaks: [Leak; group_count] = [0; group_count],
}

pub fn Mattress.new() -> Mattress { Mattress {} }

pub fn Mattress.air_in(self, group: Group) -> Air { @air[Int(group)] }

pub fn Mattress.is_punctured(self, group: Group) -> Bool { @leaks[Int(group)] > 0 }

pub spec fn Mattress.holes_in(self, group: Group) -> Leak { @leaks[Int(group)] }

// What the group would have left after this long, if only its holes let air out.
pub spec fn Mattress.air_if_sealed(self, group: Group, seconds: Size) -> Air {
  if seconds == 0 { return @air_in(group) }
  left_by_holes(@air_if_sealed(group, seconds - 1), @holes_in(group))
}

// What's left of some air, once holes of this size have been open for a second.
pub spec fn left_by_holes(air: Air, holes: Leak) -> Air {
  claim result <= air
  claim (result == air) == (holes == 0 or air == 0)

  air * (10_000 - holes) / 10_000
}

// What's left of some air, once its group has been vented for a second.
pub spec fn left_by_vent(air: Int) -> Int { max(air - air / 12 - 100, 0) }

pub fn Mattress.puncture(edit self, group: Group, hole: Hole) fails TooManyHoles {
  @leaks[Int(group)] = Leak.of(@leaks[Int(group)] + hole) else fail TooManyHoles {}
}

pub fn Mattress.patch(edit self, group: Group) { @leaks[Int(group)] = 0 }

// `load` is the load on the group's region.
pub fn Mattress.pressure(self, group: Group, load: Load) -> Pressure {
  air = @air_in(group)
  air + air * load / doubling_load
}

pub fn Mattress.run_second(edit self, valves: Valves, dummy: Dummy) {
  claim every group: Group { @holes_in(group) == (old self).holes_in(group) }
  claim every group: Group {
    @air_in(group) == (old self).air_after_second(group, valves, dummy.load(group.region))
  }

  @air = for_each_group(group => @air_after_second(group, valves, dummy.load(group.region)))
}

fn Mattress.air_after_second(self, group: Group, valves: Valves, load: Load) -> Air {
  spec left = left_by_holes(@air_in(group), @holes_in(group))
  spec gets_air = valves.pumped == group and @pressure(group, load) < 110_000
  claim if valves.is_dumping {
    result == max(left - 8000, 0)
  } else if not valves.is_venting(group) {
    result == left + (if gets_air { 1000 } else { 0 })
  } else if not gets_air {
    result <= max(left - 100, 0) and result == left_by_vent(left)
  }

  // An open valve lets out only a little in one second.
  claim if not valves.is_dumping { result >= left - left / 12 - 100 }

  is_filling = valves.pumped == group and @pressure(group, load) < stall_pressure
  air = @air_in(group) - (@air_in(group) * @leaks[Int(group)]).ceil_div(10_000)
  if valves.is_dumping { return max(air - dump_rate, 0) }

  kept = if valves.is_venting(group) { after_venting(air) } else { air }
  kept + (if is_filling { pump_rate } else { 0 })
}

// An open valve lets out a twelfth of the air each second. The cell's own stretch pushes out a
// little more, so that it does go flat.
fn after_venting(air: Air) -> Air { max(air - air / 12 - 100, 0) }

// Below this pressure a group can't hold up that load, and the sleeper sinks to the bed frame.
pub fn carrying_pressure(load: Load) -> Pressure {
  // It takes 0.4 mmHg for each kg. Every claim that a group can carry a load rests on this.
  claim result * 10 <= load * 4 < (result + 1) * 10

  load * 2 / 5
}
