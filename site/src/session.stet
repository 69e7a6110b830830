// The inquiry that's under way, and all that the page can do to it.
import storage
import widgets/toasts
import ./inquiry { Answer, Inquiry }
import ./key { Test }
import ./verdict

// A change puts new buttons under the finger, which the second half of a double tap mustn't press.
pub const settle_time = 350ms

// The answers outlast a reload, but not their tab, so that another night starts afresh.
live saved = storage.slot("inquiry", Inquiry(), area: :session)

pub live current = @saved.value
pub live suspects = @current.suspects()
pub live stage = verdict.stage_of(@current)
pub live open_test = verdict.open_test(@current)

pub fn give(answer: Answer) {
  var changed = copy @current
  changed.give(answer)
  change_to(changed)
}

pub fn take_back(test: Test) {
  var changed = copy @current
  changed.take_back(test)
  change_to(changed)
}

fn change_to(changed: Inquiry) {
  if move_to.running { return }

  // Once a new inquiry has begun, bringing back the old one would lose its answers.
  offer_undo.stop()
  move_to(changed)
}

action move_to(changed: Inquiry) {
  skip if running

  @saved.set(changed)
  await sleep(settle_time)
}

pub fn start_over() {
  abandoned = @current
  if move_to.running or abandoned.answers.is_empty() { return }
  move_to(Inquiry())
  offer_undo(abandoned)
}

action offer_undo(abandoned: Inquiry) {
  restart if running

  await sleep(settle_time)
  if await toasts.show_with_button("Answers cleared", "Undo") { move_to(abandoned) }
}
