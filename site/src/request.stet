// All that a button or a key can ask of the inquiry, and what each request does to it.
import ./inquiry { Answer, Inquiry, Observation, Topic }
import ./rig { Fault, String }
import ./verdict { open_test }

pub type Request =
  | give(Observation)
  | feel(String)
  | take_back(Topic)
  | take_back_last
  | record_repair(Fault)
  | take_back_repair
  | start_over
  | undo(abandoned: Inquiry)

spec fn ends_with_repair(inquiry: Inquiry) -> Bool {
  inquiry.answers.is_empty() and not inquiry.repairs.is_empty()
}

// The last repair of `mended` is gone, and the answers that it put aside are back.
spec fn is_as_before_repair(inquiry: Inquiry, mended: Inquiry) -> Bool {
  mended.repairs.last() is some(last)
    and inquiry.answers == last.put_aside
    and inquiry.repairs + [last] == mended.repairs
}

pub fn outcome(before: Inquiry, asked: Request) -> Inquiry {
  claim match asked {
    :give(answer) => if open_test(before) == answer.test {
      result.answers == before.answers + [Answer.observed(answer)]
    } else {
      result == before
    }
    :feel(string) => if before.can_feel(string) {
      result.answers == before.answers + [Answer.felt_fine(string)]
    } else {
      result == before
    }
    :take_back(topic) => result.answers == before.answers.filter(answer => answer.topic() != topic)
    :take_back_last => if ends_with_repair(before) {
      is_as_before_repair(result, before)
    } else {
      result.answers == before.answers[..max(before.answers.size - 1, 0)]
        and result.repairs == before.repairs
    }
    :record_repair(fault) => result.answers.is_empty()
      and result.repairs.last() is some(last)
      and result.repairs == before.repairs + [last]
      and last.fault == fault
      and last.put_aside == before.answers
    :take_back_repair => if ends_with_repair(before) {
      is_as_before_repair(result, before)
    } else {
      result == before
    }
    :start_over => result.is_fresh()
    :undo(abandoned) => result == if before.is_fresh() { abandoned } else { before }
  }

  claim if asked is :give(_) | :feel(_) | :take_back(_) { result.repairs == before.repairs }

  // The harm to avoid is losing an answer that nobody asked to remove.
  claim every lost in before.answers {
    result.answers.has(lost)
      or (result.repairs.last() is some(last) and last.put_aside.has(lost))
      or asked is :start_over
      or asked == :take_back(lost.topic())
      or (asked is :take_back_last and before.answers.last() == lost)
  }

  var inquiry = before
  match asked {
    :give(answer) => if open_test(before) == answer.test { inquiry.give(answer) }
    :feel(string) => inquiry.feel(string)
    :take_back(topic) => inquiry.take_back(topic)
    :take_back_last => if before.answers.last() is some(last) {
      inquiry.take_back(last.topic())
    } else {
      inquiry.take_back_repair()
    }
    :record_repair(fault) => inquiry.record_repair(fault)
    :take_back_repair => inquiry.take_back_repair()
    :start_over => inquiry = Inquiry()
    :undo(abandoned) => if before.is_fresh() { inquiry = abandoned }
  }

  inquiry
}

// Recording a repair and taking it back changes nothing, by its button or by Backspace.
pub proof fn taking_back_undoes_recording(before: Inquiry, fault: Fault) {
  claim outcome(outcome(before, :record_repair(fault)), :take_back_repair) == before
  claim outcome(outcome(before, :record_repair(fault)), :take_back_last) == before
}

// The harm to avoid is crossing off a fault that a finger can't find, such as a crossed pair.
pub proof fn a_feel_clears_just_its_string(before: Inquiry, string: String, fault: Fault) {
  claim outcome(before, :feel(string)).suspects().has(fault)
    == (before.suspects().has(fault)
      and not (fault.trouble is :slack | :snapped and fault.strings.has(string)))
}

// A feel that's taken back changes nothing, by its button or by Backspace.
pub proof fn taking_back_undoes_a_feel(before: Inquiry, string: String) {
  require before.can_feel(string)
  claim outcome(outcome(before, :feel(string)), :take_back(:string(string))) == before
  claim outcome(outcome(before, :feel(string)), :take_back_last) == before
}
