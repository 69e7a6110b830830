// Chooses the next test.
import ./inquiry { Inquiry }
import ./key { Test, sign_of }
import ./rig { Fault }

pub fn separates(test: Test, suspects: [Fault]) -> Bool {
  claim result == (any a in suspects {
    any b in suspects { sign_of(test, a) != sign_of(test, b) }
  })

  suspects.any(a => suspects.any(b => sign_of(test, a) != sign_of(test, b)))
}

// Takes each suspect in turn as the real fault, and adds up how many suspects the test would leave.
// So the test with the least is the one that leaves the fewest on average.
fn doubt_left(test: Test, suspects: [Fault]) -> Int {
  suspects.sum(real => suspects.count(other => sign_of(test, other) == sign_of(test, real)))
}

// Returns none if there's nothing more to learn. Of tests that are equally good, the first wins.
pub fn next_test(inquiry: Inquiry) -> Test? {
  // It never repeats a test, or asks for one whose result is the same for every suspect.
  claim if result is some(test) {
    not inquiry.has_answered(test) and separates(test, inquiry.suspects())
  }

  // It doesn't stop while a test could help, and none would help more than the one that it picks.
  claim every other: Test {
    if not inquiry.has_answered(other) and separates(other, inquiry.suspects()) {
      result is some(test)
        and doubt_left(test, inquiry.suspects()) <= doubt_left(other, inquiry.suspects())
    }
  }

  suspects = inquiry.suspects()
  useful = Test.all.filter(test => not inquiry.has_answered(test) and separates(test, suspects))
  useful.min_by(test => doubt_left(test, suspects))
}
