// The tests where the puppeteer couldn't tell, and that the page offers again.
import ./choice { next_test, separates }
import ./confirming { next_confirming_test, shows_every_suspect, would_confirm }
import ./inquiry { Inquiry, looks_sound, was_unclear }
import ./key { Test }
import ./owed { is_owed, next_owed_test }
import ./repair_check { due_check }
import ./rig { Fault }
import ./verdict { is_unconfirmed, open_test, stage_of }

fn unclear_tests(inquiry: Inquiry) -> List<Test> {
  claim every test: Test { result.has(test) == was_unclear(test, inquiry) }

  inquiry.answers.filter_map(answer => if answer is :observed(it) and it.seen is none {
    it.test
  } else {
    none
  })
}

// The tests that the puppeteer couldn't tell about, and that would narrow the suspects.
pub fn worth_retrying(inquiry: Inquiry) -> List<Test> {
  claim every test: Test {
    result.has(test) == (was_unclear(test, inquiry) and separates(test, inquiry.suspects()))
  }

  unclear_tests(inquiry).filter(test => separates(test, inquiry.suspects()))
}

// The unclear tests in which they would show, apart from those that a tie already offers.
pub fn confirming_retries(inquiry: Inquiry) -> List<Test> {
  claim every test: Test {
    result.has(test)
      == (is_unconfirmed(inquiry)
        and was_unclear(test, inquiry)
        and shows_every_suspect(test, inquiry)
        and not worth_retrying(inquiry).has(test))
  }

  if not is_unconfirmed(inquiry) { return [] }
  unclear_tests(inquiry)
    .filter(test => would_confirm(test, inquiry) and not separates(test, inquiry.suspects()))
}

// The harm to avoid is restringing a sound king. Until he has the all clear, there's always a test
// to do or to retry.
pub proof fn a_sound_king_meets_no_dead_end(inquiry: Inquiry) {
  require looks_sound(inquiry) and stage_of(inquiry) is not :all_clear | :ready
  claim open_test(inquiry) is not none
    or (stage_of(inquiry) is :tied(_) and not worth_retrying(inquiry).is_empty())
    or not confirming_retries(inquiry).is_empty()
    or (stage_of(inquiry) is :not_ready(retries) and not retries.is_empty())

  if due_check(inquiry) is not none or inquiry.suspects().is_empty() { return }

  // A test that would show the first suspect has had no clear answer, or that would have cleared
  // it.
  fault = inquiry.suspects()[0]
  test = key.telltale(fault)
  prove not inquiry.has_answered(test) or was_unclear(test, inquiry)
}

fn taken_back(before: Inquiry, test: Test) -> Inquiry {
  var inquiry = before
  inquiry.take_back(:test(test))
  inquiry
}

// A retry only takes back an unclear answer. That's enough to have the same test asked again.
pub proof fn a_retry_brings_its_own_test(inquiry: Inquiry, test: Test) {
  require (stage_of(inquiry) is :tied(_) and worth_retrying(inquiry).has(test))
    or (open_test(inquiry) is none and confirming_retries(inquiry).has(test))

  claim open_test(taken_back(inquiry, test)) == test

  after = taken_back(inquiry, test)
  prove was_unclear(test, inquiry)
  prove every answer in inquiry.answers {
    if answer is :observed(it) { it.test != test or it.seen is none }
  }

  prove every fault: Fault { after.is_in_play(fault) == inquiry.is_in_play(fault) }
  same_suspects(Fault.all, inquiry, after)
  prove after.suspects() == inquiry.suspects()
  prove every other: Test {
    after.has_answered(other) == (other != test and inquiry.has_answered(other))
  }

  prove due_check(inquiry) is none
  if due_check(after) is not none {
    prove due_check(after) == test
  } else if worth_retrying(inquiry).has(test) {
    prove next_test(after) == test
    prove stage_of(after) is :asking(_, _)
  } else {
    prove looks_sound(after)
    prove next_test(after) is none
    prove next_confirming_test(inquiry) is none
    prove shows_every_suspect(test, after)
    prove next_confirming_test(after) == test
    prove is_unconfirmed(after) or stage_of(after) is :asking(_, _)
  }
}

// That goes for the retries under "Not ready yet" too.
pub proof fn an_owed_retry_brings_its_own_test(inquiry: Inquiry, test: Test) {
  require stage_of(inquiry) is :not_ready(retries) and retries.has(test)
  claim was_unclear(test, inquiry)
  claim open_test(taken_back(inquiry, test)) == test

  after = taken_back(inquiry, test)
  prove was_unclear(test, inquiry)
  prove every answer in inquiry.answers {
    if answer is :observed(it) { it.test != test or it.seen is none }
  }

  prove every fault: Fault { after.is_in_play(fault) == inquiry.is_in_play(fault) }
  same_suspects(Fault.all, inquiry, after)
  prove after.suspects().is_empty()
  prove looks_sound(after)
  prove every other: Test {
    after.has_answered(other) == (other != test and inquiry.has_answered(other))
  }

  prove every other: Test { is_owed(other, after) == is_owed(other, inquiry) }
  prove due_check(inquiry) is none
  if due_check(after) is not none {
    prove due_check(after) == test
  } else {
    prove next_owed_test(after) == test
    prove stage_of(after) is :asking(_, _)
  }
}

proof fn same_suspects(faults: [Fault], a: Inquiry, b: Inquiry) {
  require every fault: Fault { a.is_in_play(fault) == b.is_in_play(fault) }
  claim faults.filter(fault => a.is_in_play(fault)) == faults.filter(fault => b.is_in_play(fault))

  if faults.size > 0 { same_suspects(faults[..faults.size - 1], a, b) }
}
