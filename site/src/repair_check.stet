// The check, which is the first test after a repair.
import ./inquiry { Inquiry }
import ./key { Test, would_show }
import ./rig { Fault }

// The test that shows whether the last repair has worked, for as long as it has no answer.
pub fn due_check(inquiry: Inquiry) -> Test? {
  claim every test: Test {
    (result == test)
      == (inquiry.repairs.last() is some(repair)
        and test == key.telltale(repair.fault)
        and not inquiry.has_answered(test))
  }

  // The harm to avoid is passing a king who still has the fault, or a new one on the same string.
  claim if result is some(test) and inquiry.repairs.last() is some(repair) {
    every botched: Fault {
      if repair.fault.strings.all(string => botched.strings.has(string)) {
        would_show(test, botched)
      }
    }
  }

  proof key.a_telltale_shows_a_botched_repair()
  repair = try inquiry.repairs.last()
  test = key.telltale(repair.fault)
  if inquiry.has_answered(test) { none } else { test }
}
