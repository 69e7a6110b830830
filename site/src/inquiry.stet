// The answers and repairs so far, and the suspects that they leave. The suspects aren't kept. They
// are worked out from the answers each time, so the two can't drift apart.
import json { Json }
import ./key { Sign, Test, sign_of, sound_sign, would_show }
import ./rig { Fault, String, trouble_with }

part inquiry_saved

// `seen` is none if the puppeteer couldn't tell.
pub data Observation { test: Test, seen: Sign? }
  where if seen is some(sign) { test.signs.has(sign) }, "must be a sign that its test offers"

Observation is Json

pub fn Observation.rules_out(self, fault: Fault) -> Bool {
  @seen is some(sign) and sign != sign_of(@test, fault)
}

// He did something that a sound king doesn't.
pub fn Observation.looks_wrong(self) -> Bool { @seen is some(sign) and sign != sound_sign(@test) }

pub type Answer = observed(Observation) | felt_fine(String)

Answer is Json

// What an answer is about.
pub type Topic = test(Test) | string(String)

pub fn Answer.topic(self) -> Topic {
  match self {
    :observed(it) => :test(it.test)
    :felt_fine(string) => :string(string)
  }
}

pub fn Answer.rules_out(self, fault: Fault) -> Bool {
  match self {
    :observed(it) => it.rules_out(fault)
    :felt_fine(string) => fault.strings == [string]
  }
}

// He did what a sound king does, in a test that would have shown the fault. A feel isn't a test.
// Claims say it this way, and code uses `includes_pass`.
pub spec fn has_passed(answers: [Answer], fault: Fault) -> Bool {
  any answer in answers {
    answer is :observed(it) and it.seen == sound_sign(it.test) and would_show(it.test, fault)
  }
}

pub fn includes_pass(answers: [Answer], fault: Fault) -> Bool {
  claim result == has_passed(answers, fault)

  answers.any(answer => answer is :observed(it) and it.rules_out(fault) and not it.looks_wrong())
}

// The answer would be right, if he had this fault and no other.
pub spec fn fits(fault: Fault, answer: Answer) -> Bool {
  match answer {
    :observed(it) => it.seen is none or it.seen == sign_of(it.test, fault)
    :felt_fine(string) => trouble_with(string, fault) is none | some(:crossed)
  }
}

// `put_aside` has the answers that stood when the repair was recorded.
pub type Repair { pub readonly fault: Fault, pub readonly put_aside: List<Answer> }
  // They may come back, so no topic has two answers here either.
  // allow(slow-guard): There are 15 topics, so any 16th answer fails this at once.
  claim every later in 0..@put_aside.size {
    every earlier in 0..later { @put_aside[earlier].topic() != @put_aside[later].topic() }
  }

// `answers` has only those since the last repair. The oldest repair comes first.
pub type Inquiry { pub readonly answers: List<Answer>, pub readonly repairs: List<Repair> = [] }
  // No topic has two answers.
  // allow(slow-guard): There are 15 topics, so any 16th answer fails this at once.
  claim every later in 0..@answers.size {
    every earlier in 0..later { @answers[earlier].topic() != @answers[later].topic() }
  }

pub fn Inquiry.new() -> Inquiry {
  claim every fault: Fault { result.is_in_play(fault) }

  Inquiry { answers: [], repairs: [] }
}

pub fn Inquiry.is_fresh(self) -> Bool {
  claim result == (self == Inquiry())

  @answers.is_empty() and @repairs.is_empty()
}

pub fn Inquiry.has_answered(self, test: Test) -> Bool {
  claim result == (any answer in @answers { answer.topic() == :test(test) })

  @answers.any(answer => answer.topic() == :test(test))
}

pub spec fn was_unclear(test: Test, inquiry: Inquiry) -> Bool {
  any answer in inquiry.answers {
    answer is :observed(it) and it.test == test and it.seen is none
  }
}

// Every answer is one that could be given about a king with nothing wrong.
pub spec fn looks_sound(inquiry: Inquiry) -> Bool {
  every answer in inquiry.answers {
    if answer is :observed(it) { it.seen is none or it.seen == sound_sign(it.test) }
  }
}

pub fn has_seen_trouble(inquiry: Inquiry) -> Bool {
  claim result == not looks_sound(inquiry)

  inquiry.answers.any(answer => answer is :observed(it) and it.looks_wrong())
}

pub fn Inquiry.is_in_play(self, fault: Fault) -> Bool {
  not @answers.any(answer => answer.rules_out(fault))
}

pub fn Inquiry.suspects(self) -> List<Fault> {
  // A fault stays in play exactly as long as it fits every answer since the last repair.
  claim every fault: Fault {
    result.has(fault) == (every answer in @answers { fits(fault, answer) })
  }

  // None is listed twice, so the page can show its size as a count.
  claim result.size == Fault.all.count(fault => @is_in_play(fault))

  Fault.all.filter(fault => @is_in_play(fault))
}

// A second answer to the same test is ignored, until the first has been taken back.
pub fn Inquiry.give(edit self, answer: Observation) {
  claim if old @has_answered(answer.test) {
    @answers == old @answers
  } else {
    @answers == old @answers + [Answer.observed(answer)]
  }

  claim @repairs == old @repairs

  // Answering that you can't tell rules nothing out.
  claim if answer.seen is none {
    every fault: Fault { @suspects().has(fault) == (old self).suspects().has(fault) }
  }

  if not @has_answered(answer.test) { @answers.push(:observed(answer)) }
}

pub fn Inquiry.can_feel(self, string: String) -> Bool {
  claim result
    == (any fault in @suspects() { trouble_with(string, fault) is some(:slack) | some(:snapped) })

  @suspects().any(fault => Answer.felt_fine(string).rules_out(fault))
}

// Says that a string feels fine. That's ignored unless it clears a suspect.
pub fn Inquiry.feel(edit self, string: String) {
  claim if old @can_feel(string) {
    @answers == old @answers + [Answer.felt_fine(string)] and @repairs == old @repairs
  } else {
    self == old self
  }

  if @can_feel(string) { @answers.push(:felt_fine(string)) }
}

// The faults that are out of play because of this topic's answer, and no other.
pub fn Inquiry.cleared_only_by(self, topic: Topic) -> List<Fault> {
  claim every fault: Fault {
    result.has(fault)
      == (not @suspects().has(fault)
        and (every answer in @answers {
          if answer.rules_out(fault) { answer.topic() == topic }
        }))
  }

  Fault.all.filter(fault => not @is_in_play(fault) and @fits_all_but(topic, fault))
}

fn Inquiry.fits_all_but(self, topic: Topic, fault: Fault) -> Bool {
  @answers.all(answer => answer.topic() == topic or not answer.rules_out(fault))
}

pub fn Inquiry.take_back(edit self, topic: Topic) {
  claim @answers == (old @answers).filter(answer => answer.topic() != topic)
  claim @repairs == old @repairs

  // Taking back an answer restores just the suspects that it removed.
  claim every fault: Fault {
    @suspects().has(fault)
      == ((old self).suspects().has(fault) or (old self).cleared_only_by(topic).has(fault))
  }

  spec before = self
  @answers.retain(answer => answer.topic() != topic)
  prove every fault: Fault { @is_in_play(fault) == before.fits_all_but(topic, fault) }
}

// The answers so far were about him before the repair, so they're put aside.
pub fn Inquiry.record_repair(edit self, mended: Fault) {
  claim @answers.is_empty() and (every fault: Fault { @suspects().has(fault) })
  claim @repairs.size == old @repairs.size + 1 and @repairs[..@repairs.size - 1] == old @repairs
  claim @repairs.last() is some(last) and last.fault == mended and last.put_aside == old @answers

  put_aside = replace(edit @answers, [])
  @repairs.push(Repair { fault: mended, put_aside })
}

pub fn Inquiry.can_take_back_repair(self) -> Bool {
  @answers.is_empty() and not @repairs.is_empty()
}

// It does nothing once an answer follows the last repair.
pub fn Inquiry.take_back_repair(edit self) {
  claim if (old @answers).is_empty() and (old @repairs).last() is some(last) {
    @answers == last.put_aside and @repairs + [last] == old @repairs
  } else {
    self == old self
  }

  if @can_take_back_repair() and @repairs.pop() is some(last) { @answers = last.put_aside }
}

fn given_and_taken_back(before: Inquiry, answer: Observation) -> Inquiry {
  var inquiry = before
  inquiry.give(answer)
  inquiry.take_back(:test(answer.test))
  inquiry
}

pub proof fn taking_back_undoes_giving(before: Inquiry, answer: Observation) {
  require not before.has_answered(answer.test)
  claim given_and_taken_back(before, answer).answers == before.answers
}

// The harm to avoid is mending the wrong string. Someone who reports only what they see, or that
// they can't tell, never has the real fault cleared.
pub proof fn the_real_fault_is_never_cleared(inquiry: Inquiry, real: Fault) {
  require every answer in inquiry.answers { fits(real, answer) }
  claim inquiry.suspects().has(real)
}
