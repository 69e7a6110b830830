// The tests where the puppeteer couldn't tell, and that the page offers again.
import ./choice { next_test, separates }
import ./confirming { next_confirming_test, shows_every_suspect, would_show_every_suspect }
import ./inquiry { Inquiry, has_seen_trouble, looks_sound, was_unclear }
import ./key { Test }
import ./owed { is_owed, next_owed_test, owed_tests }
import ./repair_check { due_check }
import ./rig { Fault }
import ./verdict { is_unconfirmed, open_test, stage_of }

// There's a list for each purpose that a test can have.
pub data Retries { confirming: List<Test> = [], narrowing: List<Test> = [], owed: List<Test> = [] }

pub fn Retries.all(self) -> List<Test> { @confirming + @narrowing + @owed }

pub fn retries_of(inquiry: Inquiry) -> Retries {
  // An untried confirming test comes before any retry of one, and no test is offered twice.
  claim every test: Test {
    result.confirming.has(test)
      == (is_unconfirmed(inquiry)
        and open_test(inquiry) is none
        and was_unclear(test, inquiry)
        and would_show_every_suspect(test, inquiry)
        and not result.narrowing.has(test))
  }

  claim every test: Test {
    result.narrowing.has(test)
      == (stage_of(inquiry) is :tied(_)
        and was_unclear(test, inquiry)
        and separates(test, inquiry.suspects()))
  }

  claim if stage_of(inquiry) is :not_ready {
    result.owed == owed_tests(inquiry)
  } else {
    result.owed.is_empty()
  }

  match stage_of(inquiry) {
    :found(_) => Retries { confirming: confirming_retries(inquiry) }
    :tied(faults) => Retries {
      confirming: confirming_retries(inquiry),
      narrowing: unclear_tests(inquiry).filter(test => separates(test, faults)),
    }
    :not_ready => Retries { owed: owed_tests(inquiry) }
    :checking(_) | :asking(_, _) | :all_clear | :ready | :no_fit => Retries {}
  }
}

fn confirming_retries(inquiry: Inquiry) -> List<Test> {
  if has_seen_trouble(inquiry) or next_confirming_test(inquiry) is not none { return [] }
  unclear_tests(inquiry)
    .filter(test => shows_every_suspect(test, inquiry) and not separates(test, inquiry.suspects()))
}

fn unclear_tests(inquiry: Inquiry) -> List<Test> {
  claim every test: Test { result.has(test) == was_unclear(test, inquiry) }

  inquiry.answers.filter_map(answer => if answer is :observed(it) and it.seen is none {
    it.test
  } else {
    none
  })
}

// The harm to avoid is restringing a sound king. Until he has the all clear, there's always a test
// to do or to retry.
pub proof fn a_sound_king_meets_no_dead_end(inquiry: Inquiry) {
  require looks_sound(inquiry) and stage_of(inquiry) is not :all_clear | :ready
  claim open_test(inquiry) is not none or not retries_of(inquiry).all().is_empty()

  if due_check(inquiry) is not none or inquiry.suspects().is_empty() { return }

  // A test that would show the first suspect has had no clear answer, or that would have cleared
  // it.
  fault = inquiry.suspects()[0]
  test = key.telltale(fault)
  prove not inquiry.has_answered(test) or was_unclear(test, inquiry)
}

fn taken_back(before: Inquiry, test: Test) -> Inquiry {
  var inquiry = before
  inquiry.take_back(:test(test))
  inquiry
}

// A retry only takes back an unclear answer. That's enough to have the same test asked again.
pub proof fn a_retry_brings_its_own_test(inquiry: Inquiry, test: Test) {
  require retries_of(inquiry).all().has(test)
  claim was_unclear(test, inquiry)
  claim open_test(taken_back(inquiry, test)) == test

  an_unclear_answer_counts_for_nothing(inquiry, test)
  prove due_check(inquiry) is none
  after = taken_back(inquiry, test)
  if due_check(after) is not none { return }

  // Unless it's the check, it's now the only untried test that serves its purpose.
  prove if retries_of(inquiry).narrowing.has(test) {
    next_test(after) == test
  } else if retries_of(inquiry).confirming.has(test) {
    next_test(after) is none and next_confirming_test(after) == test
  } else {
    next_owed_test(after) == test
  }
}

// Taking one back leaves its test untried, and all else as it was.
proof fn an_unclear_answer_counts_for_nothing(inquiry: Inquiry, test: Test) {
  require was_unclear(test, inquiry)

  spec after = taken_back(inquiry, test)
  claim after.suspects() == inquiry.suspects() and looks_sound(after) == looks_sound(inquiry)
  claim every other: Test { is_owed(other, after) == is_owed(other, inquiry) }
  claim every other: Test {
    after.has_answered(other) == (other != test and inquiry.has_answered(other))
  }

  prove every answer in inquiry.answers {
    if answer is :observed(it) { it.test != test or it.seen is none }
  }

  prove every fault: Fault { after.is_in_play(fault) == inquiry.is_in_play(fault) }
  same_suspects(Fault.all, inquiry, after)
}

proof fn same_suspects(faults: [Fault], a: Inquiry, b: Inquiry) {
  require every fault: Fault { a.is_in_play(fault) == b.is_in_play(fault) }
  claim faults.filter(fault => a.is_in_play(fault)) == faults.filter(fault => b.is_in_play(fault))

  if faults.size > 0 { same_suspects(faults[..faults.size - 1], a, b) }
}
