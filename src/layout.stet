// The shape of the mattress and its units, which the simulation and the controller both use.

// Pressure above the room's, in thousandths of a mmHg.
pub type Pressure = Int where 0 <= it <= 200_000

pub const mmhg = 1000

// The weight on one region, in grams.
pub type Load = Int where 0 <= it <= 160_000

// `heaviest` is the greatest load that a region is built to carry.
pub table Region | heaviest: Load {
  head           | 20_000
  back           | 85_000
  seat           | 160_000
  legs           | 40_000
}

pub const region_count = 4

// A region's cells alternate between its two sides.
pub type Side = a | b

// The cells on one side of a region share a valve. The groups lie in this order from head to foot.
pub table Group | region: Region | side: Side {
  head_a        | :head          | :a
  head_b        | :head          | :b
  back_a        | :back          | :a
  back_b        | :back          | :b
  seat_a        | :seat          | :a
  seat_b        | :seat          | :b
  legs_a        | :legs          | :a
  legs_b        | :legs          | :b
}

pub const group_count = 8

pub fn Region.group(self, side: Side) -> Group {
  claim result.region == self and result.side == side

  Group.all[Int(self) * 2 + Int(side)]
}

// The other group of the same region.
pub fn Group.partner(self) -> Group {
  claim result.region == @region and result != self

  @region.group(if @side is :a { :b } else { :a })
}

// A group's neighbors are its partner and the nearest group of the next region, if there is one.
pub fn Group.is_next_to(self, other: Group) -> Bool {
  claim if other == @partner() { result }
  claim if @side is :b and other.side is :a and Int(other.region) == Int(@region) + 1 { result }
  claim if @side is :a and other.side is :b and Int(other.region) == Int(@region) - 1 { result }
  claim if result { other.side != @side }

  (Int(self) - Int(other)).abs() == 1
}

// A value for each group, in the order above.
pub fn for_each_group<T>(value: fn(Group) -> T) -> [T; group_count] {
  [
    value(:head_a),
    value(:head_b),
    value(:back_a),
    value(:back_b),
    value(:seat_a),
    value(:seat_b),
    value(:legs_a),
    value(:legs_b),
  ]
}

pub fn for_each_region<T>(value: fn(Region) -> T) -> [T; region_count] {
  [value(:head), value(:back), value(:seat), value(:legs)]
}

expect for_each_group(group => group) == Group.all
expect for_each_region(region => region) == Region.all

test "a group's neighbors are the ones before and after it" {
  neighbors = Group.all.map(group => Group.all.filter(other => group.is_next_to(other)))
  expect neighbors == [
    [:head_b],
    [:head_a, :back_a],
    [:head_b, :back_b],
    [:back_a, :seat_a],
    [:back_b, :seat_b],
    [:seat_a, :legs_a],
    [:seat_b, :legs_b],
    [:legs_a],
  ]
}
