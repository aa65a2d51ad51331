// The shape of the mattress and its units, which the simulation and the controller both use.

// The weight on one region, in grams.
pub type Load = Int where 0 <= it <= 160_000

// `heaviest` is the greatest load that a region is built to carry.
pub table Region | heaviest: Load {
  head           | 20_000
  back           | 85_000
  seat           | 160_000
  legs           | 40_000
}
