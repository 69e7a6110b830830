// All that a button or a key can ask of the inquiry, and what each request does to it.
import ./inquiry { Answer, Inquiry }
import ./key { Test }
import ./rig { Fault }
import ./verdict { open_test }

pub type Request =
  | give(Answer)
  | take_back(Test)
  | take_back_last
  | record_repair(Fault)
  | start_over
  | undo(abandoned: Inquiry)

pub fn outcome(before: Inquiry, asked: Request) -> Inquiry {
  claim match asked {
    :give(answer) => if open_test(before) == answer.test {
      result.answers == before.answers + [answer]
    } else {
      result == before
    }
    :take_back(test) => result.answers == before.answers.filter(answer => answer.test != test)
    :take_back_last => result.answers == before.answers[..max(before.answers.size - 1, 0)]
    :record_repair(fault) => result.answers.is_empty()
      and result.repairs.last() is some(last)
      and result.repairs == before.repairs + [last]
      and last.fault == fault
      and last.put_aside == before.answers
    :start_over => result.is_fresh()
    :undo(abandoned) => result == if before.is_fresh() { abandoned } else { before }
  }

  claim if asked is :give(_) | :take_back(_) | :take_back_last { result.repairs == before.repairs }

  // The harm to avoid is losing an answer that nobody asked to remove.
  claim every lost in before.answers {
    result.answers.has(lost)
      or (result.repairs.last() is some(last) and last.put_aside.has(lost))
      or asked is :start_over
      or asked == :take_back(lost.test)
      or (asked is :take_back_last and before.answers.last() == lost)
  }

  var inquiry = before
  match asked {
    :give(answer) => if open_test(before) == answer.test { inquiry.give(answer) }
    :take_back(test) => inquiry.take_back(test)
    :take_back_last => if before.answers.last() is some(last) { inquiry.take_back(last.test) }
    :record_repair(fault) => inquiry.record_repair(fault)
    :start_over => inquiry = Inquiry()
    :undo(abandoned) => if before.is_fresh() { inquiry = abandoned }
  }

  inquiry
}
