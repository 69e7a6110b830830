// The answers and repairs so far, and the suspects that they leave. The suspects aren't kept. They
// are worked out from the answers each time, so the two can't drift apart.
import json { Json }
import ./key { Sign, Test, sign_of, sound_sign }
import ./rig { Fault }

// `seen` is none if the puppeteer couldn't tell.
pub data Observation { key test: Test, seen: Sign? }
  where if seen is some(sign) { test.signs.has(sign) }, "must be a sign that its test offers"

Observation is Json

pub fn Observation.rules_out(self, fault: Fault) -> Bool {
  @seen is some(sign) and sign != sign_of(@test, fault)
}

// He did something that a sound king doesn't.
pub fn Observation.looks_wrong(self) -> Bool { @seen is some(sign) and sign != sound_sign(@test) }

// `put_aside` has the answers that stood when the repair was recorded.
pub type Repair { pub readonly fault: Fault, pub readonly put_aside: List<Observation> }
  // They may come back, so no test has two answers here either.
  // allow(slow-guard): There are nine tests, so any tenth answer fails this at once.
  claim every later in 0..@put_aside.size {
    every earlier in 0..later { @put_aside[earlier].test != @put_aside[later].test }
  }

pub Repair is Json

// `answers` has only those since the last repair. The oldest repair comes first.
pub type Inquiry {
  pub readonly answers: List<Observation>,
  pub readonly repairs: List<Repair> = [],
}
  // No test has two answers.
  // allow(slow-guard): There are nine tests, so any tenth answer fails this at once.
  claim every later in 0..@answers.size {
    every earlier in 0..later { @answers[earlier].test != @answers[later].test }
  }

pub Inquiry is Json

pub fn Inquiry.new() -> Inquiry {
  claim every fault: Fault { result.is_in_play(fault) }

  Inquiry { answers: [], repairs: [] }
}

pub fn Inquiry.is_fresh(self) -> Bool {
  claim result == (self == Inquiry())

  @answers.is_empty() and @repairs.is_empty()
}

pub fn Inquiry.has_answered(self, test: Test) -> Bool {
  claim result == (any answer in @answers { answer.test == test })

  @answers.any(answer => answer.test == test)
}

pub fn Inquiry.is_in_play(self, fault: Fault) -> Bool {
  not @answers.any(answer => answer.rules_out(fault))
}

pub fn Inquiry.suspects(self) -> List<Fault> {
  // A fault stays in play exactly as long as it fits every answer since the last repair.
  claim every fault: Fault {
    result.has(fault) == (every answer in @answers {
      answer.seen is none or answer.seen == sign_of(answer.test, fault)
    })
  }

  // None is listed twice, so the page can show its size as a count.
  claim result.size == Fault.all.count(fault => @is_in_play(fault))

  Fault.all.filter(fault => @is_in_play(fault))
}

// A second answer to the same test is ignored, until the first has been taken back.
pub fn Inquiry.give(edit self, answer: Observation) {
  claim if old @has_answered(answer.test) {
    @answers == old @answers
  } else {
    @answers == old @answers + [answer]
  }

  claim @repairs == old @repairs

  // Answering that you can't tell rules nothing out.
  claim if answer.seen is none {
    every fault: Fault { @suspects().has(fault) == (old self).suspects().has(fault) }
  }

  if not @has_answered(answer.test) { @answers.push(answer) }
}

// The faults that are out of play because of this test's answer, and no other.
pub fn Inquiry.cleared_only_by(self, test: Test) -> List<Fault> {
  claim every fault: Fault {
    result.has(fault)
      == (not @suspects().has(fault)
        and (every answer in @answers {
          if answer.rules_out(fault) { answer.test == test }
        }))
  }

  Fault.all.filter(fault => not @is_in_play(fault) and @fits_all_but(test, fault))
}

fn Inquiry.fits_all_but(self, test: Test, fault: Fault) -> Bool {
  @answers.all(answer => answer.test == test or not answer.rules_out(fault))
}

pub fn Inquiry.take_back(edit self, test: Test) {
  claim @answers == (old @answers).filter(answer => answer.test != test)
  claim @repairs == old @repairs

  // Taking back an answer restores just the suspects that it removed.
  claim every fault: Fault {
    @suspects().has(fault)
      == ((old self).suspects().has(fault) or (old self).cleared_only_by(test).has(fault))
  }

  @answers.retain(answer => answer.test != test)
}

// The answers so far were about him before the repair, so they're put aside.
pub fn Inquiry.record_repair(edit self, mended: Fault) {
  claim @answers.is_empty() and (every fault: Fault { @suspects().has(fault) })
  claim @repairs.size == old @repairs.size + 1 and @repairs[..@repairs.size - 1] == old @repairs
  claim @repairs.last() is some(last) and last.fault == mended and last.put_aside == old @answers

  put_aside = replace(edit @answers, [])
  @repairs.push(Repair { fault: mended, put_aside })
}

pub fn Inquiry.can_take_back_repair(self) -> Bool {
  @answers.is_empty() and not @repairs.is_empty()
}

// It does nothing once an answer follows the last repair.
pub fn Inquiry.take_back_repair(edit self) {
  claim if (old @answers).is_empty() and (old @repairs).last() is some(last) {
    @answers == last.put_aside and @repairs + [last] == old @repairs
  } else {
    self == old self
  }

  if @can_take_back_repair() and @repairs.pop() is some(last) { @answers = last.put_aside }
}

fn given_and_taken_back(before: Inquiry, answer: Observation) -> Inquiry {
  var inquiry = before
  inquiry.give(answer)
  inquiry.take_back(answer.test)
  inquiry
}

pub proof fn taking_back_undoes_giving(before: Inquiry, answer: Observation) {
  require not before.has_answered(answer.test)
  claim given_and_taken_back(before, answer).answers == before.answers
}

// The harm to avoid is mending the wrong string. Someone who reports only what they see, or that
// they can't tell, never has the real fault cleared.
pub proof fn the_real_fault_is_never_cleared(inquiry: Inquiry, real: Fault) {
  require every answer in inquiry.answers {
    if answer.seen is some(sign) { sign == sign_of(answer.test, real) }
  }

  claim inquiry.suspects().has(real)
}
