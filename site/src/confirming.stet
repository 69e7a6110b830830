// The tests that would confirm the last suspects, when nothing has looked wrong. Such suspects are
// only what's left over, as they would be if he had no fault at all.
import ./inquiry { Inquiry }
import ./key { Test, would_show }

// Whichever suspect is the real one, this test would tell him from a sound king.
pub spec fn would_show_every_suspect(test: Test, inquiry: Inquiry) -> Bool {
  every fault in inquiry.suspects() { would_show(test, fault) }
}

pub fn shows_every_suspect(test: Test, inquiry: Inquiry) -> Bool {
  inquiry.suspects().all(fault => test.shows(fault))
}

// The first untried test in which every suspect would show.
pub fn next_confirming_test(inquiry: Inquiry) -> Test? {
  claim if result is some(test) {
    not inquiry.has_answered(test) and would_show_every_suspect(test, inquiry)
  } else {
    every test: Test {
      inquiry.has_answered(test) or not would_show_every_suspect(test, inquiry)
    }
  }

  Test.all.first_where(
    test => not inquiry.has_answered(test) and shows_every_suspect(test, inquiry)
  )
}
