// Where an inquiry has got to, and what could still be done about it.
import ./choice { next_test, separates }
import ./inquiry { Answer, Inquiry, fits }
import ./key { Test, sign_of, sound_sign }
import ./rig { Fault, String }

pub type Stage =
  | checking(Test)
  | asking(Test)
  | found(Fault)
  | tied(List<Fault>)
  | all_clear
  | ready
  | not_ready(retries: List<Test>)
  | no_fit

// Every answer is one that could be given about a king with nothing wrong.
spec fn looks_sound(inquiry: Inquiry) -> Bool {
  every answer in inquiry.answers {
    if answer is :observed(it) { it.seen is none or it.seen == sound_sign(it.test) }
  }
}

// The test that shows whether the last repair has worked, for as long as it has no answer.
fn due_check(inquiry: Inquiry) -> Test? {
  claim every test: Test {
    (result == test)
      == (inquiry.repairs.last() is some(repair)
        and test == key.telltale(repair.fault)
        and not inquiry.has_answered(test))
  }

  // The harm to avoid is passing a king who still has the fault, or a new one on the same string.
  claim if result is some(test) and inquiry.repairs.last() is some(repair) {
    every botched: Fault {
      if repair.fault.strings.all(string => botched.strings.has(string)) {
        sign_of(test, botched) != sound_sign(test)
      }
    }
  }

  proof key.a_telltale_shows_a_botched_repair()
  repair = try inquiry.repairs.last()
  test = key.telltale(repair.fault)
  if inquiry.has_answered(test) { none } else { test }
}

// The test would show a fault for which he hasn't passed one since the last repair.
spec fn is_owed(test: Test, inquiry: Inquiry) -> Bool {
  any fault: Fault {
    sign_of(test, fault) != sound_sign(test)
      and (every answer in inquiry.answers { not answer.is_pass_for(fault) })
  }
}

// A feel puts out lamps, but he has neither all clear while any of these is left.
fn owed_tests(inquiry: Inquiry) -> List<Test> {
  claim every test: Test { result.has(test) == is_owed(test, inquiry) }

  unpassed = Fault.all.filter(fault => not inquiry.answers.any(answer => answer.is_pass_for(fault)))
  Test.all.filter(test => unpassed.any(fault => sign_of(test, fault) != sound_sign(test)))
}

fn next_owed_test(inquiry: Inquiry) -> Test? {
  claim if result is some(test) {
    not inquiry.has_answered(test) and is_owed(test, inquiry)
  } else {
    every test: Test { inquiry.has_answered(test) or not is_owed(test, inquiry) }
  }

  owed_tests(inquiry).first_where(test => not inquiry.has_answered(test))
}

pub fn stage_of(inquiry: Inquiry) -> Stage {
  // No verdict comes ahead of a check, whatever other answers stand.
  claim every test: Test { (result == :checking(test)) == (due_check(inquiry) == test) }

  spec is_checked = due_check(inquiry) is none
  spec is_cleared = is_checked and inquiry.suspects().is_empty()
  spec is_mended = not inquiry.repairs.is_empty()
  claim (result is :no_fit) == (is_cleared and not looks_sound(inquiry))

  // If only a feel has cleared some fault, its tests are asked, and then offered for a retry.
  spec seems_ready = is_cleared and looks_sound(inquiry)
  spec is_owing = seems_ready and (any test: Test { is_owed(test, inquiry) })
  claim (result is :all_clear) == (seems_ready and not is_owing and not is_mended)
  claim (result is :ready) == (seems_ready and not is_owing and is_mended)
  claim (result is :not_ready(_)) == (is_owing and next_owed_test(inquiry) is none)
  claim if result is :not_ready(retries) { retries == owed_tests(inquiry) }

  // After a repair, a confirming test is asked as an ordinary one.
  spec is_confirming = is_mended and looks_sound(inquiry) and revealing_test(inquiry) is not none
  claim (result is :found(_)) == (is_checked and inquiry.suspects().size == 1 and not is_confirming)
  claim if result is :found(fault) { inquiry.suspects() == [fault] }

  claim if result is :asking(test) {
    next_test(inquiry) == test
      or (next_test(inquiry) is none and is_confirming and revealing_test(inquiry) == test)
      or (is_owing and next_owed_test(inquiry) == test)
  }

  // A tie has every suspect in it, and no test that's left could separate them.
  claim if result is :tied(faults) {
    faults == inquiry.suspects()
      and not is_confirming
      and (every test: Test { inquiry.has_answered(test) or not separates(test, faults) })
  }

  if due_check(inquiry) is some(test) { return :checking(test) }
  suspects = inquiry.suspects()
  if suspects.is_empty() {
    if has_seen_trouble(inquiry) { return :no_fit }
    if next_owed_test(inquiry) is some(test) { return :asking(test) }
    retries = owed_tests(inquiry)
    prove retries.is_empty() or retries.has(retries[0])
    if not retries.is_empty() { return :not_ready(retries) }
    return if inquiry.repairs.is_empty() { :all_clear } else { :ready }
  }

  if next_test(inquiry) is some(test) { return :asking(test) }
  seems_mended = not inquiry.repairs.is_empty() and not has_seen_trouble(inquiry)
  if seems_mended and revealing_test(inquiry) is some(test) { return :asking(test) }
  if suspects is [fault] { :found(fault) } else { :tied(suspects) }
}

spec fn has_passed(fault: Fault, inquiry: Inquiry) -> Bool {
  any answer in inquiry.answers {
    answer is :observed(it)
      and it.seen == sound_sign(it.test)
      and sign_of(it.test, fault) != sound_sign(it.test)
  }
}

// The harm to avoid is sending him back on with a fault. Before either all clear, each one has been
// looked for since the last repair, in a test that would have shown it, and he did what a sound
// king does. Feeling its string won't do instead.
pub proof fn the_all_clear_is_earned(inquiry: Inquiry, fault: Fault) {
  claim if stage_of(inquiry) is :all_clear | :ready { has_passed(fault, inquiry) }
}

// Without a feel, no test is owed once he's cleared. That leaves the claims on stage_of and
// open_test saying just what they would if there were no feels.
pub proof fn only_a_feel_leaves_a_test_owed(inquiry: Inquiry, test: Test) {
  require every answer in inquiry.answers { answer is :observed(_) }
  require inquiry.suspects().is_empty() and looks_sound(inquiry)
  claim not is_owed(test, inquiry)
}

// Another is accusing a king who's been mended. While he looks sound, a verdict names a fault only
// once every test that would show it has been tried, and was unclear.
pub proof fn a_mended_king_is_not_accused_untried(inquiry: Inquiry, fault: Fault, test: Test) {
  require not inquiry.repairs.is_empty() and looks_sound(inquiry)
  require stage_of(inquiry) is :found(_) | :tied(_) and inquiry.suspects().has(fault)
  claim sign_of(test, fault) == sound_sign(test) or was_unclear(test, inquiry)
}

// Whatever was skipped or taken back, right answers never end in a verdict that misses his fault.
pub proof fn right_answers_get_the_right_verdict(inquiry: Inquiry, real: Fault) {
  require every answer in inquiry.answers { fits(real, answer) }
  claim match stage_of(inquiry) {
    :checking(_) | :asking(_) => true
    :found(fault) => fault == real
    :tied(faults) => faults.has(real)
    :all_clear | :ready | :not_ready(_) | :no_fit => false
  }
}

// No answers, however odd, can clear one of two faults that the tests can't separate.
pub proof fn look_alikes_stay_together(inquiry: Inquiry, a: Fault, b: Fault) {
  require every test: Test { sign_of(test, a) == sign_of(test, b) }
  claim inquiry.suspects().has(a) == inquiry.suspects().has(b)
}

spec fn was_unclear(test: Test, inquiry: Inquiry) -> Bool {
  any answer in inquiry.answers {
    answer is :observed(it) and it.test == test and it.seen is none
  }
}

// Whichever suspect is the real one, this test would tell him from a sound king.
spec fn shows_every_suspect(test: Test, inquiry: Inquiry) -> Bool {
  every fault in inquiry.suspects() { sign_of(test, fault) != sound_sign(test) }
}

fn unclear_tests(inquiry: Inquiry) -> List<Test> {
  claim every test: Test { result.has(test) == was_unclear(test, inquiry) }

  inquiry.answers.filter_map(answer => if answer is :observed(it) and it.seen is none {
    it.test
  } else {
    none
  })
}

// The tests that the puppeteer couldn't tell about, and that would narrow the suspects.
pub fn worth_retrying(inquiry: Inquiry) -> List<Test> {
  claim every test: Test {
    result.has(test) == (was_unclear(test, inquiry) and separates(test, inquiry.suspects()))
  }

  unclear_tests(inquiry).filter(test => separates(test, inquiry.suspects()))
}

// Whether crossing off some string would clear some of the suspects, and leave others.
pub fn is_worth_feeling(inquiry: Inquiry) -> Bool {
  claim result == (any string: String {
    (any fault in inquiry.suspects() { not fits(fault, :felt_fine(string)) })
      and (any fault in inquiry.suspects() { fits(fault, :felt_fine(string)) })
  })

  suspects = inquiry.suspects()
  String.all.any(
    string => inquiry.can_feel(string)
      and suspects.any(fault => not Answer.felt_fine(string).rules_out(fault))
  )
}

fn has_seen_trouble(inquiry: Inquiry) -> Bool {
  claim result == not looks_sound(inquiry)

  inquiry.answers.any(answer => answer is :observed(it) and it.looks_wrong())
}

// A fault can be the last one left without ever having shown itself, as happens when nothing is
// wrong at all. So can a tie.
pub fn is_unconfirmed(inquiry: Inquiry) -> Bool {
  claim result == (stage_of(inquiry) is :found(_) | :tied(_) and looks_sound(inquiry))

  stage_of(inquiry) is :found(_) | :tied(_) and not has_seen_trouble(inquiry)
}

fn would_confirm(test: Test, inquiry: Inquiry) -> Bool {
  inquiry.suspects().all(fault => sign_of(test, fault) != sound_sign(test))
}

// The first untried test in which every suspect would show.
fn revealing_test(inquiry: Inquiry) -> Test? {
  claim if result is some(test) {
    not inquiry.has_answered(test) and shows_every_suspect(test, inquiry)
  } else {
    every test: Test {
      inquiry.has_answered(test) or not shows_every_suspect(test, inquiry)
    }
  }

  Test.all.first_where(test => not inquiry.has_answered(test) and would_confirm(test, inquiry))
}

// An untried test in which the unconfirmed suspects would show.
pub fn confirming_test(inquiry: Inquiry) -> Test? {
  claim if result is some(test) {
    is_unconfirmed(inquiry)
      and not inquiry.has_answered(test)
      and shows_every_suspect(test, inquiry)
  }

  claim if result is none and is_unconfirmed(inquiry) {
    every test: Test {
      inquiry.has_answered(test) or not shows_every_suspect(test, inquiry)
    }
  }

  if not is_unconfirmed(inquiry) { return none }
  revealing_test(inquiry)
}

// The unclear tests in which they would show, apart from those that a tie already offers.
pub fn confirming_retries(inquiry: Inquiry) -> List<Test> {
  claim every test: Test {
    result.has(test)
      == (is_unconfirmed(inquiry)
        and was_unclear(test, inquiry)
        and shows_every_suspect(test, inquiry)
        and not worth_retrying(inquiry).has(test))
  }

  if not is_unconfirmed(inquiry) { return [] }
  unclear_tests(inquiry)
    .filter(test => would_confirm(test, inquiry) and not separates(test, inquiry.suspects()))
}

// The test that can be answered now.
pub fn open_test(inquiry: Inquiry) -> Test? {
  claim if result is some(test) { not inquiry.has_answered(test) }
  claim result == match stage_of(inquiry) {
    :checking(_) => due_check(inquiry)
    :asking(_) => if inquiry.suspects().is_empty() {
      next_owed_test(inquiry)
    } else if next_test(inquiry) is none {
      revealing_test(inquiry)
    } else {
      next_test(inquiry)
    }
    else => confirming_test(inquiry)
  }

  if stage_of(inquiry) is :checking(test) | :asking(test) { test } else { confirming_test(inquiry) }
}

// A tie with nothing to retry says "No test can separate them", and that's true of all nine.
pub proof fn a_tie_with_no_retry_is_final(inquiry: Inquiry, test: Test) {
  require stage_of(inquiry) is :tied(_) and worth_retrying(inquiry).is_empty()
  claim not separates(test, inquiry.suspects())
}

// No feel would narrow it either, so a tie that suggests a feel always has a retry to offer too.
pub proof fn a_tie_with_no_retry_needs_no_feel(inquiry: Inquiry) {
  require stage_of(inquiry) is :tied(_) and worth_retrying(inquiry).is_empty()
  claim not is_worth_feeling(inquiry)

  prove every test: Test { not separates(test, inquiry.suspects()) } by {
    a_tie_with_no_retry_is_final(inquiry, test)
  }

  prove every a in inquiry.suspects() {
    every b in inquiry.suspects() { a.strings == b.strings }
  }
}

// The harm to avoid is restringing a sound king. Until he has the all clear, there's always a test
// to do or to retry.
pub proof fn a_sound_king_meets_no_dead_end(inquiry: Inquiry) {
  require looks_sound(inquiry) and stage_of(inquiry) is not :all_clear | :ready
  claim open_test(inquiry) is not none
    or (stage_of(inquiry) is :tied(_) and not worth_retrying(inquiry).is_empty())
    or not confirming_retries(inquiry).is_empty()
    or (stage_of(inquiry) is :not_ready(retries) and not retries.is_empty())

  if due_check(inquiry) is not none or inquiry.suspects().is_empty() { return }

  // A test that would show the first suspect has had no clear answer, or that would have cleared
  // it.
  fault = inquiry.suspects()[0]
  test = key.telltale(fault)
  prove not inquiry.has_answered(test) or was_unclear(test, inquiry)
}

fn taken_back(before: Inquiry, test: Test) -> Inquiry {
  var inquiry = before
  inquiry.take_back(:test(test))
  inquiry
}

// A retry only takes back an unclear answer. That's enough to have the same test asked again.
pub proof fn a_retry_brings_its_own_test(inquiry: Inquiry, test: Test) {
  require (stage_of(inquiry) is :tied(_) and worth_retrying(inquiry).has(test))
    or (open_test(inquiry) is none and confirming_retries(inquiry).has(test))

  claim open_test(taken_back(inquiry, test)) == test

  after = taken_back(inquiry, test)
  prove was_unclear(test, inquiry)
  prove every answer in inquiry.answers {
    if answer is :observed(it) { it.test != test or it.seen is none }
  }

  prove every fault: Fault { after.is_in_play(fault) == inquiry.is_in_play(fault) }
  same_suspects(Fault.all, inquiry, after)
  prove after.suspects() == inquiry.suspects()
  prove every other: Test {
    after.has_answered(other) == (other != test and inquiry.has_answered(other))
  }

  prove due_check(inquiry) is none
  if due_check(after) is not none {
    prove due_check(after) == test
  } else if worth_retrying(inquiry).has(test) {
    prove next_test(after) == test
    prove stage_of(after) is :asking(_)
  } else {
    prove looks_sound(after)
    prove next_test(after) is none
    prove confirming_test(inquiry) is none
    prove shows_every_suspect(test, after)
    prove revealing_test(after) == test
    prove is_unconfirmed(after) or stage_of(after) is :asking(_)
  }
}

// That goes for the retries under "Not ready yet" too.
pub proof fn an_owed_retry_brings_its_own_test(inquiry: Inquiry, test: Test) {
  require stage_of(inquiry) is :not_ready(retries) and retries.has(test)
  claim was_unclear(test, inquiry)
  claim open_test(taken_back(inquiry, test)) == test

  after = taken_back(inquiry, test)
  prove was_unclear(test, inquiry)
  prove every answer in inquiry.answers {
    if answer is :observed(it) { it.test != test or it.seen is none }
  }

  prove every fault: Fault { after.is_in_play(fault) == inquiry.is_in_play(fault) }
  same_suspects(Fault.all, inquiry, after)
  prove after.suspects().is_empty()
  prove looks_sound(after)
  prove every other: Test {
    after.has_answered(other) == (other != test and inquiry.has_answered(other))
  }

  prove every other: Test { is_owed(other, after) == is_owed(other, inquiry) }
  prove due_check(inquiry) is none
  if due_check(after) is not none {
    prove due_check(after) == test
  } else {
    prove next_owed_test(after) == test
    prove stage_of(after) is :asking(_)
  }
}

proof fn same_suspects(faults: [Fault], a: Inquiry, b: Inquiry) {
  require every fault: Fault { a.is_in_play(fault) == b.is_in_play(fault) }
  claim faults.filter(fault => a.is_in_play(fault)) == faults.filter(fault => b.is_in_play(fault))

  if faults.size > 0 { same_suspects(faults[..faults.size - 1], a, b) }
}
