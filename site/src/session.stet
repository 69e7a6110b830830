// The inquiry that's under way, and all that the page can do to it.
import storage
import widgets/toasts
import ./inquiry { Inquiry }
import ./request { Request, outcome }
import ./verdict

// A change puts new buttons under the finger, which the second half of a double tap mustn't press.
pub const settle_time = 350ms

// The inquiry outlasts a reload, but not its tab, so that another night starts afresh.
live saved = storage.slot("inquiry", Inquiry(), area: :session)

pub live current = @saved.value
pub live suspects = @current.suspects()
pub live stage = verdict.stage_of(@current)
pub live open_test = verdict.open_test(@current)

// Returns false if nothing changed. A key needn't wait for the buttons to settle.
pub fn carry_out(asked: Request, is_by_key: Bool = false) -> ignorable Bool {
  before = @current
  changed = outcome(before, asked)
  if (move_to.running and not is_by_key) or changed == before { return false }
  move_to(changed)

  // An offer to undo ends once a new inquiry has begun.
  if asked is :start_over { offer_undo(before) } else { offer_undo.stop() }
  true
}

action move_to(changed: Inquiry) {
  restart if running

  @saved.set(changed)
  await sleep(settle_time)
}

action offer_undo(abandoned: Inquiry) {
  restart if running

  await sleep(settle_time)
  cleared = if abandoned.repairs.is_empty() { "Answers" } else { "Answers and repairs" }
  if await toasts.show_with_button("{cleared} cleared", "Undo") {
    move_to(outcome(@current, :undo(abandoned)))
  }
}
