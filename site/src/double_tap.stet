// The guard against double taps. A change puts new buttons under the finger, which the second half
// of a double tap mustn't press.

pub const settle_time = 350ms

// The guard is up for as long as this runs. Each change starts the wait afresh.
pub action raise_guard() {
  restart if running

  await sleep(settle_time)
}

pub fn is_guard_up() -> Bool { raise_guard.running }
