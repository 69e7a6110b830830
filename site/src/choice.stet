// Chooses the next test.
import ./inquiry { Observation, Inquiry }
import ./key { Test, sign_of }
import ./rig { Fault }

pub fn separates(test: Test, suspects: [Fault]) -> Bool {
  claim result == (any a in suspects {
    any b in suspects { sign_of(test, a) != sign_of(test, b) }
  })

  suspects.any(a => suspects.any(b => sign_of(test, a) != sign_of(test, b)))
}

// Takes each suspect in turn as the real fault, and adds up how many suspects the test would leave.
// So the test with the least is the one that leaves the fewest on average.
fn doubt_left(test: Test, suspects: [Fault]) -> Int {
  claim result == suspects.sum(real => left_after(test, real, suspects))

  suspects.sum(real => suspects.count(other => sign_of(test, other) == sign_of(test, real)))
}

// Returns none if there's nothing more to learn. Of tests that are equally good, the first wins.
pub fn next_test(inquiry: Inquiry) -> Test? {
  // It never repeats a test, or asks for one whose result is the same for every suspect.
  claim if result is some(test) {
    not inquiry.has_answered(test) and separates(test, inquiry.suspects())
  }

  // It doesn't stop while a test could help, and none would help more than the one that it picks.
  claim every other: Test {
    if not inquiry.has_answered(other) and separates(other, inquiry.suspects()) {
      result is some(test)
        and doubt_left(test, inquiry.suspects()) <= doubt_left(other, inquiry.suspects())
    }
  }

  suspects = inquiry.suspects()
  useful = Test.all.filter(test => not inquiry.has_answered(test) and separates(test, suspects))
  useful.min_by(test => doubt_left(test, suspects))
}

// The harm to avoid is a wasted test. Whatever is seen in the one that's chosen, a lamp goes out.
pub proof fn any_clear_answer_clears_a_suspect(inquiry: Inquiry, answer: Observation) {
  require next_test(inquiry) == answer.test and answer.seen is not none
  claim any fault in inquiry.suspects() { answer.rules_out(fault) }
}

// How many suspects a test would leave, if he had the `real` fault.
spec fn left_after(test: Test, real: Fault, suspects: [Fault]) -> Int {
  suspects.count(other => sign_of(test, other) == sign_of(test, real))
}

// Each count in a score is the number of suspects that giving that answer would really leave.
pub proof fn a_score_counts_what_is_left(inquiry: Inquiry, test: Test, real: Fault) {
  require not inquiry.has_answered(test)
  claim left_after(test, real, inquiry.suspects())
    == answered_rightly(inquiry, test, real).suspects().size

  counts_agree(Fault.all, inquiry, answered_rightly(inquiry, test, real), test, real)
}

fn answered_rightly(before: Inquiry, test: Test, real: Fault) -> Inquiry {
  var inquiry = before
  inquiry.give(Observation { test, seen: sign_of(test, real) })
  inquiry
}

proof fn counts_agree(faults: [Fault], before: Inquiry, after: Inquiry, test: Test, real: Fault) {
  require every fault: Fault {
    after.is_in_play(fault)
      == (before.is_in_play(fault) and sign_of(test, fault) == sign_of(test, real))
  }

  claim left_after(test, real, faults.filter(fault => before.is_in_play(fault)))
    == faults.count(fault => after.is_in_play(fault))

  if faults.size > 0 {
    counts_agree(faults[..faults.size - 1], before, after, test, real)
  }
}
