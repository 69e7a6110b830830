// The inquiry that's under way, and all that the page can do to it.
import ./inquiry { Answer, Inquiry }
import ./key { Test }
import ./verdict

// A change puts new buttons under the finger, which the second half of a double tap mustn't press.
pub const settle_time = 350ms

pub var current = Inquiry()
pub live suspects = @current.suspects()
pub live stage = verdict.stage_of(@current)

action settle() {
  restart if running

  await sleep(settle_time)
}

pub fn give(answer: Answer) {
  if settle.running { return }
  @current.give(answer)
  settle()
}

pub fn take_back(test: Test) {
  if settle.running { return }
  @current.take_back(test)
  settle()
}
