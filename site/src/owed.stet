// The tests that he still has to pass, when only a feel has cleared some fault.
import ./inquiry { Inquiry, has_passed, includes_pass, looks_sound }
import ./key { Test, would_show }
import ./rig { Fault }

// The test would show a fault for which he hasn't passed one since the last repair.
pub spec fn is_owed(test: Test, inquiry: Inquiry) -> Bool {
  any fault: Fault {
    would_show(test, fault) and not has_passed(inquiry.answers, fault)
  }
}

// A feel puts out lamps, but he has neither all clear while any of these is left.
pub fn owed_tests(inquiry: Inquiry) -> List<Test> {
  claim every test: Test { result.has(test) == is_owed(test, inquiry) }

  unpassed = Fault.all.filter(fault => not includes_pass(inquiry.answers, fault))
  Test.all.filter(test => unpassed.any(fault => test.shows(fault)))
}

pub fn next_owed_test(inquiry: Inquiry) -> Test? {
  claim if result is some(test) {
    not inquiry.has_answered(test) and is_owed(test, inquiry)
  } else {
    every test: Test { inquiry.has_answered(test) or not is_owed(test, inquiry) }
  }

  owed_tests(inquiry).first_where(test => not inquiry.has_answered(test))
}

// Without a feel, no test is owed once he's cleared. That leaves the claims on stage_of and
// open_test saying just what they would if there were no feels.
pub proof fn only_a_feel_leaves_a_test_owed(inquiry: Inquiry, test: Test) {
  require every answer in inquiry.answers { answer is :observed(_) }
  require inquiry.suspects().is_empty() and looks_sound(inquiry)
  claim not is_owed(test, inquiry)
}
