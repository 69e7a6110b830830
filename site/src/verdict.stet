// Where an inquiry has got to: the test that's open, or the verdict.
import ./choice { next_test, separates }
import ./confirming { next_confirming_test }
import ./inquiry { Inquiry, fits, has_passed, has_seen_trouble, looks_sound, was_unclear }
import ./key { Test, would_show }
import ./owed { is_owed, next_owed_test, owed_tests }
import ./repair_check { due_check }
import ./rig { Fault }

// Why a test is asked. It splits the suspects, or would show any of them when nothing has looked
// wrong, or would show a fault that only a feel has cleared.
pub type Purpose = narrowing | confirming | owed

pub type Stage =
  | checking(Test)
  | asking(Test, Purpose)
  | found(Fault)
  | tied(List<Fault>)
  | all_clear
  | ready
  | not_ready
  | no_fit

pub fn stage_of(inquiry: Inquiry) -> Stage {
  // No verdict comes ahead of a check, whatever other answers stand.
  claim every test: Test { (result == :checking(test)) == (due_check(inquiry) == test) }

  spec is_checked = due_check(inquiry) is none
  spec is_cleared = is_checked and inquiry.suspects().is_empty()
  spec is_mended = not inquiry.repairs.is_empty()
  claim (result is :no_fit) == (is_cleared and not looks_sound(inquiry))

  // If only a feel has cleared some fault, its tests are asked, and then offered for a retry.
  spec seems_faultless = is_cleared and looks_sound(inquiry)
  spec is_owing = seems_faultless and (any test: Test { is_owed(test, inquiry) })
  claim (result is :all_clear) == (seems_faultless and not is_owing and not is_mended)
  claim (result is :ready) == (seems_faultless and not is_owing and is_mended)
  claim (result is :not_ready) == (is_owing and next_owed_test(inquiry) is none)

  // After a repair, a confirming test is asked as an ordinary one.
  spec is_confirming =
    is_mended and looks_sound(inquiry) and next_confirming_test(inquiry) is not none
  claim (result is :found(_)) == (is_checked and inquiry.suspects().size == 1 and not is_confirming)
  claim if result is :found(fault) { inquiry.suspects() == [fault] }

  claim if result is :asking(test, purpose) {
    match purpose {
      :narrowing => not is_cleared and next_test(inquiry) == test
      :confirming => not is_cleared
        and next_test(inquiry) is none
        and is_confirming
        and next_confirming_test(inquiry) == test
      :owed => is_owing and next_owed_test(inquiry) == test
    }
  }

  // A tie has every suspect in it, and no test that's left could separate them.
  claim if result is :tied(faults) {
    faults == inquiry.suspects()
      and not is_confirming
      and (every test: Test { inquiry.has_answered(test) or not separates(test, faults) })
  }

  if due_check(inquiry) is some(test) { return :checking(test) }
  suspects = inquiry.suspects()
  if suspects.is_empty() {
    if has_seen_trouble(inquiry) { return :no_fit }
    if next_owed_test(inquiry) is some(test) { return :asking(test, :owed) }
    owed = owed_tests(inquiry)
    prove owed.is_empty() or owed.has(owed[0])
    if not owed.is_empty() { return :not_ready }
    return if inquiry.repairs.is_empty() { :all_clear } else { :ready }
  }

  if next_test(inquiry) is some(test) { return :asking(test, :narrowing) }
  seems_mended = not inquiry.repairs.is_empty() and not has_seen_trouble(inquiry)
  if seems_mended and next_confirming_test(inquiry) is some(test) {
    return :asking(test, :confirming)
  }

  if suspects is [fault] { :found(fault) } else { :tied(suspects) }
}

// A fault can be the last one left without ever having shown itself, as happens when nothing is
// wrong at all. So can a tie.
pub fn is_unconfirmed(inquiry: Inquiry) -> Bool {
  claim result == (stage_of(inquiry) is :found(_) | :tied(_) and looks_sound(inquiry))

  stage_of(inquiry) is :found(_) | :tied(_) and not has_seen_trouble(inquiry)
}

// The test that can be answered now. A confirming one can be open beneath a verdict.
pub fn open_test(inquiry: Inquiry) -> Test? {
  claim if result is some(test) { not inquiry.has_answered(test) }
  claim result == match stage_of(inquiry) {
    :checking(_) => due_check(inquiry)
    :asking(_, :narrowing) => next_test(inquiry)
    :asking(_, :confirming) => next_confirming_test(inquiry)
    :asking(_, :owed) => next_owed_test(inquiry)
    else => if is_unconfirmed(inquiry) { next_confirming_test(inquiry) } else { none }
  }

  if stage_of(inquiry) is :checking(test) | :asking(test, _) { return test }
  if is_unconfirmed(inquiry) { next_confirming_test(inquiry) } else { none }
}

// The harm to avoid is sending him back on with a fault. Before either all clear, each one has been
// looked for since the last repair, in a test that would have shown it, and he did what a sound
// king does. Feeling its string won't do instead.
pub proof fn the_all_clear_is_earned(inquiry: Inquiry, fault: Fault) {
  claim if stage_of(inquiry) is :all_clear | :ready { has_passed(inquiry.answers, fault) }
}

// Whatever was skipped or taken back, right answers never end in a verdict that misses his fault.
pub proof fn right_answers_get_the_right_verdict(inquiry: Inquiry, real: Fault) {
  require every answer in inquiry.answers { fits(real, answer) }
  claim match stage_of(inquiry) {
    :checking(_) | :asking(_, _) => true
    :found(fault) => fault == real
    :tied(faults) => faults.has(real)
    :all_clear | :ready | :not_ready | :no_fit => false
  }
}

// The harm to avoid is accusing a king who's been mended. While he looks sound, a verdict names a
// fault only once every test that would show it has been tried, and was unclear.
pub proof fn a_mended_king_is_not_accused_untried(inquiry: Inquiry, fault: Fault, test: Test) {
  require not inquiry.repairs.is_empty() and looks_sound(inquiry)
  require stage_of(inquiry) is :found(_) | :tied(_) and inquiry.suspects().has(fault)
  claim if would_show(test, fault) { was_unclear(test, inquiry) }
}
