// How each repair has fared in the tests since it was recorded.
import ./inquiry { Answer, Inquiry, fits, has_passed, includes_pass }
import ./key { sound_sign, telltale }
import ./rig { Fault }
import ./verdict { stage_of }

pub table Status | label: Str {
  failed         | "Failed its check"
  passed         | "Passed"
  not_checked    | "Not checked"
}

spec fn has_a_failed_check(answers: [Answer], fault: Fault) -> Bool {
  any answer in answers {
    answer is :observed(it)
      and it.test == telltale(fault)
      and it.seen is not none
      and it.seen != sound_sign(it.test)
  }
}

// `place` is the repair's position in the list.
pub fn status_of(inquiry: Inquiry, place: Int) -> Status {
  require 0 <= place < inquiry.repairs.size
  spec mended = inquiry.repairs[place].fault

  // A repair's own check is answered before the next repair, or never.
  claim (result is :failed)
    == if inquiry.repairs.get(place + 1) is some(next) {
      has_a_failed_check(next.put_aside, mended)
    } else {
      has_a_failed_check(inquiry.answers, mended)
    }

  spec has_passed_since = has_passed(inquiry.answers, mended)
    or (any later in place + 1..inquiry.repairs.size {
      has_passed(inquiry.repairs[later].put_aside, mended)
    })

  claim (result is :passed) == (has_passed_since and result is not :failed)

  fault = inquiry.repairs[place].fault
  check = telltale(fault)
  if answers_after(inquiry, place)
      .any(answer => answer is :observed(it) and it.test == check and it.looks_wrong()) {
    return :failed
  }

  for since in place..inquiry.repairs.size {
    invariant every earlier in place..since {
      not has_passed(answers_after(inquiry, earlier), fault)
    }

    if includes_pass(answers_after(inquiry, since), fault) { return :passed }
  }

  :not_checked
}

// The answers between one repair and the next.
fn answers_after(inquiry: Inquiry, place: Int) -> [Answer] {
  if place + 1 < inquiry.repairs.size {
    inquiry.repairs[place + 1].put_aside
  } else {
    inquiry.answers
  }
}

spec fn are_right(answers: [Answer], real: Fault) -> Bool {
  every answer in answers { fits(real, answer) }
}

// The harm to avoid is trusting a repair that didn't work. If he has had the fault ever since,
// right answers never pass it.
pub proof fn a_fault_that_remains_never_passes(inquiry: Inquiry, place: Int) {
  require 0 <= place < inquiry.repairs.size
  require are_right(inquiry.answers, inquiry.repairs[place].fault)
  require every later in place + 1..inquiry.repairs.size {
    are_right(inquiry.repairs[later].put_aside, inquiry.repairs[place].fault)
  }

  claim status_of(inquiry, place) is not :passed
}

pub proof fn a_ready_king_has_no_unchecked_repair(inquiry: Inquiry, place: Int) {
  require 0 <= place < inquiry.repairs.size and stage_of(inquiry) is :ready
  claim status_of(inquiry, place) is not :not_checked
}
