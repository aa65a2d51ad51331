// The list of alarms, which keeps a record of trouble after it has gone. The controller says which
// causes hold. The times are by the bench's clock.

import ./layout { Group, Region }

pub type Cause = emergency | power | idle | sunk(Region) | unrelieved(Region) | leak(Group)

// They're listed in this order.
pub table Alarm   | cause: Cause {
  emergency       | :emergency
  power           | :power
  idle            | :idle
  sunk_head       | :sunk(:head)
  sunk_back       | :sunk(:back)
  sunk_seat       | :sunk(:seat)
  sunk_legs       | :sunk(:legs)
  unrelieved_head | :unrelieved(:head)
  unrelieved_back | :unrelieved(:back)
  unrelieved_seat | :unrelieved(:seat)
  unrelieved_legs | :unrelieved(:legs)
  leak_head_a     | :leak(:head_a)
  leak_head_b     | :leak(:head_b)
  leak_back_a     | :leak(:back_a)
  leak_back_b     | :leak(:back_b)
  leak_seat_a     | :leak(:seat_a)
  leak_seat_b     | :leak(:seat_b)
  leak_legs_a     | :leak(:legs_a)
  leak_legs_b     | :leak(:legs_b)
}

pub const alarm_count = 19

// How long an acknowledged alarm stays silent.
const silence_seconds = 600

// What's kept of an alarm while it's listed.
pub data Entry {
  since: Size,
  times: Size = 1,
  ended_at: Size? = none,     // This is none while the cause holds.
  silenced_at: Size? = none,  // A silence runs on even if the cause stops and comes back.
}

pub type State = sounding | silenced(seconds_left: Int) | ended(at: Size)

pub fn Entry.state(self, now: Size) -> State {
  if @ended_at is some(at) { return :ended(at) }
  began = @silenced_at else return :sounding
  seconds_left = began + silence_seconds - now
  if seconds_left > 0 { :silenced(seconds_left) } else { :sounding }
}

pub data NoAlarm {}

pub type Alarms {
  entries: [Entry?; alarm_count] = [none; alarm_count],
  // How many checks have found an alarm sounding. This shows whether one sounded while nobody was
  // looking, even if it's been forgotten since.
  pub readonly soundings: Size = 0,
}

pub fn Alarms.new() -> Alarms { Alarms {} }

// Returns none if the alarm isn't listed.
pub fn Alarms.entry(self, alarm: Alarm) -> Entry? { @entries[Int(alarm)] }

// Whether the alarm is listed and hasn't ended.
pub fn Alarms.is_raised(self, alarm: Alarm) -> Bool {
  @entries[Int(alarm)] is some(entry) and entry.ended_at is none
}

pub fn Alarms.is_sounding(self, alarm: Alarm, now: Size) -> Bool {
  @entries[Int(alarm)] is some(entry) and entry.state(now) is :sounding
}

pub fn Alarms.is_any_sounding(self, now: Size) -> Bool {
  claim result == any alarm: Alarm { @state(alarm, now) is some(:sounding) }

  Alarm.all.any(alarm => @is_sounding(alarm, now))
}

// Raises each alarm whose cause holds, and ends the others.
pub fn Alarms.check(edit self, now: Size, holds: fn(Cause) -> Bool) {
  claim every alarm: Alarm { @is_raised(alarm) == holds(alarm.cause) }
  claim every alarm: Alarm { @follows(old self, alarm, now) }
  claim @soundings == old @soundings + (if @is_any_sounding(now) { 1 } else { 0 })

  for alarm in Alarm.all {
    if holds(alarm.cause) != @is_raised(alarm) {
      @entries[Int(alarm)] = after_change(@entry(alarm), now)
    }
  }

  if @is_any_sounding(now) { @soundings += 1 }
}

// The alarm's cause has just begun or stopped.
fn after_change(listed: Entry?, now: Size) -> Entry {
  entry = listed else return Entry { since: now }
  if entry.ended_at is none { return Entry { ..entry, ended_at: now } }
  times = Size.of(entry.times + 1) else panic("an alarm has come back 2^56 times")
  Entry { ..entry, times, ended_at: none }
}

pub fn Alarms.acknowledge(edit self, alarm: Alarm, now: Size) fails NoAlarm {
  entry = @entry(alarm) else fail NoAlarm {}
  @entries[Int(alarm)] = entry.acknowledged(now)
}

pub fn Alarms.acknowledge_all(edit self, now: Size) {
  claim every alarm: Alarm { @has_acknowledged(old self, alarm, now) }

  for alarm in Alarm.all {
    if @entry(alarm) is some(entry) { @entries[Int(alarm)] = entry.acknowledged(now) }
  }
}

// Returns none if the alarm is forgotten.
fn Entry.acknowledged(self, now: Size) -> Entry? {
  match @state(now) {
    :sounding => Entry { ..self, silenced_at: now }
    :silenced(_) => self
    :ended(_) => none
  }
}

// Returns none if the alarm isn't listed.
pub spec fn Alarms.state(self, alarm: Alarm, now: Size) -> State? { (try @entry(alarm)).state(now) }

// Whether the alarm is as it should be after a check at this time, given how it was before.
pub spec fn Alarms.follows(self, earlier: Alarms, alarm: Alarm, now: Size) -> Bool {
  opaque
  is_raised = @is_raised(alarm)
  if is_raised == earlier.is_raised(alarm) { return @entry(alarm) == earlier.entry(alarm) }
  entry = @entry(alarm) else return false
  before = earlier.entry(alarm)
    else return entry.since == now and entry.times == 1 and entry.silenced_at is none

  entry.since == before.since
    and entry.silenced_at == before.silenced_at
    and entry.times == before.times + (if is_raised { 1 } else { 0 })
    and (is_raised or entry.ended_at == now)
}

// Whether the alarm is as it should be after it's acknowledged at this time.
pub spec fn Alarms.has_acknowledged(self, earlier: Alarms, alarm: Alarm, now: Size) -> Bool {
  opaque
  before = earlier.entry(alarm) else return @entry(alarm) is none
  if before.ended_at is not none { return @entry(alarm) is none }
  is_silent = before.silenced_at is some(at) and now < at + 600
  @entry(alarm) == (if is_silent { before } else { Entry { ..before, silenced_at: now } })
}

// Whether the alarm is still listed if it was before, as the same alarm and with the same silence.
pub spec fn Alarms.keeps(self, earlier: Alarms, alarm: Alarm) -> Bool {
  before = earlier.entry(alarm) else return true
  @entry(alarm) is some(entry)
    and entry.since == before.since
    and entry.times >= before.times
    and entry.silenced_at == before.silenced_at
}
