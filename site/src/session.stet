// The inquiry that's under way, and all that the page can do to it.
import storage
import widgets/toasts
import ./double_tap
import ./inquiry { Inquiry }
import ./request { Request, outcome }
import ./verdict

// The inquiry outlasts a reload, but not its tab, so that another night starts afresh.
live saved = storage.slot("inquiry", Inquiry(), area: :session)

pub live current = @saved.value
pub live suspects = @current.suspects()
pub live stage = verdict.stage_of(@current)
pub live open_test = verdict.open_test(@current)

// Buttons ask through this. It returns false if nothing changed, as on a double tap's second half.
pub fn tap(asked: Request) -> ignorable Bool { not double_tap.is_guard_up() and carry_out(asked) }

// Keys ask directly, since every fresh press of one counts. It returns false if nothing changed.
pub fn carry_out(asked: Request) -> ignorable Bool {
  before = @current
  changed = outcome(before, asked)
  if changed == before { return false }
  move_to(changed)

  // An offer to undo ends once a new inquiry has begun.
  if asked is :start_over { offer_undo(before) } else { offer_undo.stop() }
  true
}

fn move_to(changed: Inquiry) {
  @saved.set(changed)
  double_tap.raise_guard()
}

action offer_undo(abandoned: Inquiry) {
  restart if running

  // The toast's button doesn't go through `tap`, so it stays away until a double tap would be over.
  await sleep(double_tap.settle_time)

  cleared = if abandoned.repairs.is_empty() { "Answers" } else { "Answers and repairs" }
  if await toasts.show_with_button("{cleared} cleared", "Undo") {
    move_to(outcome(@current, :undo(abandoned)))
  }
}
