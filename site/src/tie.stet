// What could still separate the faults of a tie.
import ./choice { separates }
import ./inquiry { Answer, Inquiry, fits }
import ./key { Test, sign_of }
import ./retry { retries_of }
import ./rig { Fault, String }
import ./verdict { stage_of }

// Whether crossing off some string would clear some of the suspects, and leave others.
pub fn is_worth_feeling(inquiry: Inquiry) -> Bool {
  claim result == (any string: String {
    (any fault in inquiry.suspects() { not fits(fault, :felt_fine(string)) })
      and (any fault in inquiry.suspects() { fits(fault, :felt_fine(string)) })
  })

  suspects = inquiry.suspects()
  String.all.any(
    string => inquiry.can_feel(string)
      and suspects.any(fault => not Answer.felt_fine(string).rules_out(fault))
  )
}

// No answers, however odd, can clear one of two faults that the tests can't separate.
pub proof fn look_alikes_stay_together(inquiry: Inquiry, a: Fault, b: Fault) {
  require every test: Test { sign_of(test, a) == sign_of(test, b) }
  claim inquiry.suspects().has(a) == inquiry.suspects().has(b)
}

// A tie with nothing to retry says "No test can separate them", and that's true of all nine.
pub proof fn a_tie_with_no_retry_is_final(inquiry: Inquiry, test: Test) {
  require stage_of(inquiry) is :tied(_) and retries_of(inquiry).narrowing.is_empty()
  claim not separates(test, inquiry.suspects())
}

// No feel would narrow it either, so a tie that suggests a feel always has a retry to offer too.
pub proof fn a_tie_with_no_retry_needs_no_feel(inquiry: Inquiry) {
  require stage_of(inquiry) is :tied(_) and retries_of(inquiry).narrowing.is_empty()
  claim not is_worth_feeling(inquiry)

  prove every test: Test { not separates(test, inquiry.suspects()) } by {
    a_tie_with_no_retry_is_final(inquiry, test)
  }

  prove every a in inquiry.suspects() {
    every b in inquiry.suspects() { a.strings == b.strings }
  }
}
