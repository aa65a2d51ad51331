// Keeps count of how long the skin over each group has gone without relief.

import ./layout { Group, Region, for_each_group, group_count, mmhg }

// A group is out of contact with the sleeper at this pressure or less, if its partner is firm.
pub const soft_pressure = 5 * mmhg

// Blood needs time to return, so a shorter rest than this doesn't count.
const min_rest_seconds = 60

type RestSeconds = Int where 0 <= it <= min_rest_seconds

// A new mattress is empty, so it starts out fully rested.
type Skin { rest_seconds: RestSeconds = min_rest_seconds, unrelieved_seconds: Size = 0 }

fn Skin.after_second(self, is_resting: Bool) -> Skin {
  claim result.rest_seconds == (if is_resting { min(@rest_seconds + 1, 60) } else { 0 })
  claim (result.unrelieved_seconds == 0) == (is_resting and @rest_seconds >= 59)

  rest_seconds = if is_resting { min(@rest_seconds + 1, min_rest_seconds) } else { 0 }
  if rest_seconds == min_rest_seconds { return Skin { rest_seconds, unrelieved_seconds: 0 } }

  unrelieved_seconds = Size.of(@unrelieved_seconds + 1) else panic("two billion years have passed")
  Skin { rest_seconds, unrelieved_seconds }
}

pub type Relief { skin: [Skin; group_count] = [Skin {}; group_count] }

pub fn Relief.new() -> Relief { Relief {} }

pub fn Relief.record_second(edit self, is_resting: [Bool; group_count]) {
  // Only a full minute's rest stops the count.
  claim every group: Group {
    spec rested = if is_resting[Int(group)] {
      min((old self).rest_seconds(group) + 1, 60)
    } else {
      0
    }

    @rest_seconds(group) == rested
      and @group_seconds(group)
        == (if rested == 60 { 0 } else { (old self).group_seconds(group) + 1 })
  }

  @skin = for_each_group(group => @skin[Int(group)].after_second(is_resting[Int(group)]))
}

pub fn Relief.group_seconds(self, group: Group) -> Size { @skin[Int(group)].unrelieved_seconds }

pub fn Relief.is_partway_through_rest(self, group: Group) -> Bool {
  0 < @skin[Int(group)].rest_seconds < min_rest_seconds
}

// How much of a minute the group's present rest has lasted.
pub spec fn Relief.rest_seconds(self, group: Group) -> Int { @skin[Int(group)].rest_seconds }

// A region has gone without relief for as long as any part of it has.
pub fn Relief.region_seconds(self, region: Region) -> Size {
  claim every group: Group {
    if group.region == region { result >= @group_seconds(group) }
  }

  claim result == @group_seconds(region.group(:a)) or result == @group_seconds(region.group(:b))

  max(@group_seconds(region.group(:a)), @group_seconds(region.group(:b)))
}

test "a rest counts once it has lasted a minute" {
  var skin = Skin {}.after_second(false)
  for _ in 0..59 { skin = skin.after_second(true) }
  expect skin.unrelieved_seconds == 60
  expect skin.after_second(false).after_second(true).unrelieved_seconds == 62
  expect skin.after_second(true).unrelieved_seconds == 0
}
