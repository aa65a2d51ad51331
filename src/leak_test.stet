// The self-test for leaks. It fills every group, then closes all the valves, which isolates each
// group from the pump and from the others, and sees which ones lose pressure.

import ./hardware { Readings }
import ./layout { Group, Pressure, for_each_group, group_count, mmhg }
import ./pressures

pub const fill_pressure = 60 * mmhg

// This is long enough for a sound group to fill, even if the other seven take all of their turns.
const max_fill_seconds = 15 * 60

// This is long enough for the smallest hole to let out 3% of the air.
const hold_seconds = 5 * 60

type FillSeconds = Int where 1 <= it <= max_fill_seconds
type HoldSeconds = Int where 1 <= it <= hold_seconds

pub type Stage =
  | filling(seconds_left: FillSeconds)
  | holding(seconds_left: HoldSeconds, start: Readings)

// A group's pressure at the start and the end of the hold.
pub data Finding { before: Pressure, after: Pressure }

pub type Findings = [Finding; group_count]

pub type Progress = running(Stage) | finished(Findings)

pub fn first_stage() -> Stage { :filling(max_fill_seconds) }

pub fn Stage.after_second(self, readings: Readings) -> Progress {
  match self {
    :filling(seconds_left) if seconds_left > 1 and not is_filled(readings) => {
      :running(:filling(seconds_left - 1))
    }
    :filling(_) => :running(:holding(hold_seconds, readings))
    :holding(seconds_left, start) if seconds_left > 1 => :running(:holding(seconds_left - 1, start))
    :holding(_, start) => :finished(for_each_group(group => compare(group, start, readings)))
  }
}

fn is_filled(readings: Readings) -> Bool {
  readings.pressures.all(pressure => pressure >= fill_pressure - pressures.top_up_margin)
}

fn compare(group: Group, start: Readings, end: Readings) -> Finding {
  Finding { before: start.pressure(group), after: end.pressure(group) }
}

// A group leaks if it wouldn't fill, or if it lost any pressure. A sound one loses none.
pub fn Finding.is_leaking(self) -> Bool { @before < 50 * mmhg or @after < @before }

// The most seconds that the test can still take.
pub spec fn Stage.longest_left(self) -> Int {
  match self {
    :filling(seconds_left) => seconds_left + hold_seconds
    :holding(seconds_left, _) => seconds_left
  }
}

// An isolated group gains no air, and once it has had a hole it has lost some, unless it had none.
pub spec fn Stage.shows_leak(self, group: Group, pressure: Int, had_hole: Bool) -> Bool {
  :holding(_, start) = self else return not had_hole
  pressure <= start.pressure(group) - (if had_hole and start.pressure(group) > 0 { 1 } else { 0 })
}

// An eighth of the pump raises a sound group by 0.125 mmHg a second, apart from a lag of up to 160
// seconds. Once it's isolated, it stays as it is.
pub spec fn Stage.is_keeping_up(self, group: Group, pressure: Int, lag: Int) -> Bool {
  match self {
    :filling(seconds_left) => {
      pressure >= min(125 * (max_fill_seconds - seconds_left + lag - 160), 57 * mmhg)
    }
    :holding(_, start) => pressure == start.pressure(group) and pressure >= 57 * mmhg
  }
}

// A group that goes on keeping up passes. `before` and `lag_before` are from a second earlier.
pub proof fn sound_group_passes(
  stage: Stage,
  readings: Readings,
  group: Group,
  before: Int,
  lag_before: Int,
  lag: Int,
) {
  spec rise = readings.pressure(group) - before

  require stage.is_keeping_up(group, before, lag_before) and lag >= 0
  require if stage is :filling(_) {
    rise >= 0 and (before >= 57 * mmhg or rise >= 125 * (1 + lag - lag_before))
  } else {
    rise == 0
  }

  claim match stage.after_second(readings) {
    :running(next) => next.is_keeping_up(group, readings.pressure(group), lag)
    :finished(findings) => not findings[Int(group)].is_leaking()
  }
}

expect not Finding { before: 60_000, after: 60_000 }.is_leaking()
expect Finding { before: 60_000, after: 59_999 }.is_leaking()
expect Finding { before: 0, after: 0 }.is_leaking()
