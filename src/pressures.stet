// The pressures that the controller chooses for a region's load.

import ./layout { Load, Pressure, mmhg }

// The least pressure at which one group carries its whole region's load.
pub fn carrying(load: Load) -> Pressure { load * 2 / 5 }

// The same for 4 kg more, which is the most that an estimate can fall short by.
pub fn surely_carrying(load: Load) -> Pressure { carrying(load) + carrying(4000) }

// A firm group carries that load with 15 mmHg to spare.
pub fn firm(load: Load) -> Pressure { carrying(load) + 15 * mmhg }

// What a group is filled to. It's topped up before it has fallen back to `firm`.
pub fn target(load: Load) -> Pressure { firm(load) + 6 * mmhg }

// How far below its target a group may fall before it asks for the pump.
pub const top_up_margin = 3 * mmhg

// A second of pumping never takes a group this far past its target.
pub fn too_firm(load: Load) -> Pressure { target(load) + 3 * mmhg }

// In nursing mode every group is this firm, so that the sleeper can be turned or moved.
pub const nursing = 95 * mmhg
