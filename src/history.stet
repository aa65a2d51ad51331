// What really happened to each group and alarm, as someone who watched the bench would have noted
// it. The bench's claims hold the controller to this account, which the controller can neither read
// nor reset. Only proofs use it, so it takes no time or memory.

import ./alarms { Alarm, alarm_count }
import ./controller { Command, Mode }
import ./dummy { Dummy }
import ./layout { Group, for_each_group, group_count }
import ./mattress { Mattress }

pub spec data History {
  groups: [GroupHistory; group_count] = [GroupHistory {}; group_count],
  // When an ACK last found each alarm sounding.
  silenced_at: [Size?; alarm_count] = [none; alarm_count],
  // The seconds of packing with power, since a PACK was last obeyed.
  packing_seconds: Int = 0,
}

// The times are by the bench's clock, and alternating takes power. A new mattress has been empty
// for a minute.
pub data GroupHistory {
  rest_began: Int = -60,           // when the weight was last on the group
  relieved_at: Int = 0,            // when the weight had last been off it for a full minute
  wait_began: Int = 0,             // when the group last got air from the pump, or needed none
  excess_began: Int = 0,           // when it last had no spare air, or couldn't be asked to shed it
  unweighed_began: Int = 0,        // when its region last had an estimate, or wasn't alternating
  hole_began: Int = 0,             // when it last had no hole, or wasn't alternating
  ever_had_hole: Bool = false,     // It had a hole in some second since the mattress was new.
  had_hole_in_test: Bool = false,  // It had a hole in some second of the latest leak test.
  had_hole_in_hold: Bool = false,  // It had a hole in some second of that test's isolation.
}

pub spec fn History.of(self, group: Group) -> GroupHistory { @groups[Int(group)] }

pub spec fn History.after_press(self, command: Command) -> History {
  match command {
    :test => @with_new_test()
    :pack => History { ..self, packing_seconds: 0 }
    else => self
  }
}

spec fn History.with_new_test(self) -> History {
  History {
    ..self,
    groups: for_each_group(group => GroupHistory {
      ..@of(group),
      had_hole_in_test: false,
      had_hole_in_hold: false,
    }),
  }
}

pub spec fn History.last_silenced(self, alarm: Alarm) -> Size? { @silenced_at[Int(alarm)] }

pub spec fn History.with_silences(self, now: Size, is_silenced: fn(Alarm) -> Bool) -> History {
  claim result.groups == @groups and result.packing_seconds == @packing_seconds
  claim every alarm: Alarm {
    result.last_silenced(alarm)
      == (if is_silenced(alarm) { some(now) } else { @last_silenced(alarm) })
  }

  var silenced_at = @silenced_at
  for done, alarm in Alarm.all {
    invariant every other: Alarm {
      silenced_at[Int(other)]
        == (if Int(other) < done and is_silenced(other) {
          some(now)
        } else {
          @last_silenced(other)
        })
    }

    if is_silenced(alarm) { silenced_at[Int(alarm)] = now }
  }

  History { ..self, silenced_at }
}

// What was seen in one second.
pub data Second {
  ended_at: Int,
  mode: Mode,
  has_power: Bool,
  dummy: Dummy,
  before: Mattress,
  after: Mattress,
  needed_air: [Bool; group_count],
  had_spare_air: [Bool; group_count],
  is_weighed: [Bool; group_count],
}

pub spec fn History.after(self, second: Second) -> History {
  was_packing = second.mode is :packing and second.has_power
  History {
    ..self,
    groups: for_each_group(group => @of(group).after(second, group)),
    packing_seconds: @packing_seconds + (if was_packing { 1 } else { 0 }),
  }
}

// The figures here come from README.md, so that a slip in the controller's constants can't move
// them.
spec fn GroupHistory.after(self, second: Second, group: Group) -> GroupHistory {
  now = second.ended_at
  has_hole = second.before.is_punctured(group)
  is_resting = second.is_weight_off(group)
  is_unweighed = second.was_alternating() and not second.is_weighed[Int(group)]
  GroupHistory {
    rest_began: if is_resting { @rest_began } else { now },
    relieved_at: if is_resting and now - @rest_began >= 60 { now } else { @relieved_at },
    wait_began: if second.was_kept_waiting(group) { @wait_began } else { now },
    excess_began: if second.had_spare_air[Int(group)] { @excess_began } else { now },
    unweighed_began: if is_unweighed { @unweighed_began } else { now },
    hole_began: if has_hole and second.was_alternating() { @hole_began } else { now },
    ever_had_hole: @ever_had_hole or has_hole,
    had_hole_in_test: @had_hole_in_test or (second.mode is :testing(_) and has_hole),
    had_hole_in_hold: @had_hole_in_hold or (second.mode is :testing(:holding(_, _)) and has_hole),
  }
}

pub spec fn Second.was_alternating(self) -> Bool { @mode is :alternating and @has_power }

pub spec fn Second.is_weight_off(self, group: Group) -> Bool {
  load = @dummy.load(group.region)
  is_soft = @after.pressure(group, load) <= 5000
  can_partner_carry = @after.pressure(group.partner(), load) >= mattress.carrying_pressure(load)
  @dummy.weight == 0 or (is_soft and can_partner_carry)
}

// This goes by the air that arrived, and not by what the pump was told to do.
pub spec fn Second.was_kept_waiting(self, group: Group) -> Bool {
  @needed_air[Int(group)]
    and @after.air_in(group)
      <= mattress.left_by_holes(@before.air_in(group), @before.holes_in(group))
}
