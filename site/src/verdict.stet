// Where an inquiry has got to, and what could still be done about it.
import ./choice { next_test, separates }
import ./inquiry { Inquiry }
import ./key { Test, sign_of, sound_sign }
import ./rig { Fault }

pub type Stage = asking(Test) | found(Fault) | tied(List<Fault>) | no_fit

pub fn stage_of(inquiry: Inquiry) -> Stage {
  claim (result is :no_fit) == inquiry.suspects().is_empty()
  claim (result is :found(_)) == (inquiry.suspects().size == 1)
  claim if result is :found(fault) { inquiry.suspects() == [fault] }

  claim if result is :asking(test) { next_test(inquiry) == test }

  // A tie has every suspect in it, and no test that's left could separate them.
  claim if result is :tied(faults) {
    faults == inquiry.suspects()
      and (every test: Test { inquiry.has_answered(test) or not separates(test, faults) })
  }

  suspects = inquiry.suspects()
  match suspects {
    [] => :no_fit
    [fault] => :found(fault)
    else => if next_test(inquiry) is some(test) { :asking(test) } else { :tied(suspects) }
  }
}

// No answers, however odd, can clear one of two faults that the tests can't separate.
pub proof fn look_alikes_stay_together(inquiry: Inquiry, a: Fault, b: Fault) {
  require every test: Test { sign_of(test, a) == sign_of(test, b) }
  claim inquiry.suspects().has(a) == inquiry.suspects().has(b)
}

// The tests that the puppeteer couldn't tell about, and that would narrow the suspects.
pub fn worth_retrying(inquiry: Inquiry) -> List<Test> {
  unclear = inquiry.answers.filter(answer => answer.seen is none).map(answer => answer.test)
  unclear.filter(test => separates(test, inquiry.suspects()))
}

pub fn has_seen_trouble(inquiry: Inquiry) -> Bool {
  inquiry.answers.any(answer => answer.seen is some(sign) and sign != sound_sign(answer.test))
}

// A fault can be the last one left without ever having shown itself, as happens when nothing is
// wrong at all. This is a test in which it would show.
pub fn confirming_test(inquiry: Inquiry) -> Test? {
  suspects = inquiry.suspects()
  if suspects.is_empty() or has_seen_trouble(inquiry) { return none }
  untried = Test.all.filter(test => not inquiry.has_answered(test))
  untried.first_where(test => suspects.all(fault => sign_of(test, fault) != sound_sign(test)))
}
