// The one bench that every connection shares, and the passing of its time.

import shared_state { SharedState }
import tasks
import ./bench { Bench }

pub shared port Workshop = SharedState<Bench>

// Simulated seconds for each real one.
pub type Speed = Int where 0 <= it <= 3600

// Time passes in batches, so that another client's CPR doesn't wait for the end of a long WAIT.
const batch_seconds = 600

// Returns false if the task was canceled partway.
pub fn pass_time(seconds: Size) -> Bool {
  for done in 0..seconds by batch_seconds {
    shared_state.change(Workshop, (bench, _) => bench.run(min(batch_seconds, seconds - done)))
    if not let_others_act() { return false }
  }

  true
}

// Passes time until an alarm sounds. Returns the seconds that it passed, or none if the task was
// canceled partway.
pub fn watch(seconds: Size) -> Size? {
  soundings = shared_state.read(Workshop, bench => bench.alarms.soundings)
  for done in 0..seconds by batch_seconds {
    batch = min(batch_seconds, seconds - done)
    passed = shared_state.change(Workshop, (bench, _) => {
      // Another client's alarm may have come and gone since the last batch.
      if bench.alarms.soundings > soundings { 0 } else { bench.run_until_alarm(batch) }
    })

    if not let_others_act() { return none }
    if passed < batch { return done + passed }
  }

  seconds
}

// Returns false if the task was canceled. `yield_now` would give each of a crowd of waits a whole
// millisecond before CPR had its turn.
fn let_others_act() -> Bool { tasks.sleep(0s) is :woke }

// Each tick is due at a fixed time after the start, so a late one doesn't make the clock drift.
pub fn run_clock(speed: Speed) {
  claim never uses Bench.new

  if speed == 0 { return }

  var due = Clock.monotonic() + 1s
  while tasks.sleep(max(due - Clock.monotonic(), 0s)) is :woke and pass_time(speed) { due += 1s }
}
