// The inquiry that's under way, and all that the page can do to it.
import ./choice
import ./inquiry { Answer, Inquiry }

// A change puts new buttons under the finger, which the second half of a double tap mustn't press.
pub const settle_time = 350ms

pub var current = Inquiry()
pub live suspects = @current.suspects()
pub live asking = choice.next_test(@current)

action settle() {
  restart if running

  await sleep(settle_time)
}

pub fn give(answer: Answer) {
  if settle.running { return }
  @current.give(answer)
  settle()
}
