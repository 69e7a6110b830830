// All that a button or a key can ask of the answers, and what each request does to them.
import ./inquiry { Answer, Inquiry }
import ./key { Test }
import ./verdict { open_test }

pub type Request =
  | give(Answer)
  | take_back(Test)
  | take_back_last
  | start_over
  | undo(abandoned: Inquiry)

pub fn outcome(before: Inquiry, asked: Request) -> Inquiry {
  claim match asked {
    :give(answer) => if open_test(before) == answer.test {
      result.answers == before.answers + [answer]
    } else {
      result == before
    }
    :take_back(test) => result.answers == before.answers.filter(answer => answer.test != test)
    :take_back_last => result.answers == before.answers[..max(before.answers.size - 1, 0)]
    :start_over => result.answers.is_empty()
    :undo(abandoned) => result == if before.answers.is_empty() { abandoned } else { before }
  }

  // The harm to avoid is losing an answer that nobody asked to remove.
  claim every lost in before.answers {
    result.answers.has(lost)
      or asked is :start_over
      or asked == :take_back(lost.test)
      or (asked is :take_back_last and before.answers.last() == lost)
  }

  var inquiry = before
  match asked {
    :give(answer) => if open_test(before) == answer.test { inquiry.give(answer) }
    :take_back(test) => inquiry.take_back(test)
    :take_back_last => if before.answers.last() is some(last) { inquiry.take_back(last.test) }
    :start_over => inquiry = Inquiry()
    :undo(abandoned) => if before.answers.is_empty() { inquiry = abandoned }
  }

  inquiry
}
