// How an inquiry is saved, and how one that an older release saved is brought up to date.
part of inquiry

pub Inquiry is Json {
  is_saved = true
  version = 2
  fn upgrade(take old: InquiryV1) -> Inquiry {
    Inquiry { answers: old.answers.map(it => Answer.observed(it)), repairs: old.repairs }
  }
}

pub Repair is Json {
  version = 2
  fn upgrade(take old: RepairV1) -> Repair {
    Repair { fault: old.fault, put_aside: old.put_aside.map(it => Answer.observed(it)) }
  }
}

// These two are what was saved before there were feels.
type RepairV1 { fault: Fault, put_aside: List<Observation> }
  // allow(slow-guard): There are nine tests, so any tenth answer fails this at once.
  claim every later in 0..@put_aside.size {
    every earlier in 0..later { @put_aside[earlier].test != @put_aside[later].test }
  }

type InquiryV1 { answers: List<Observation>, repairs: List<Repair> = [] }
  // allow(slow-guard): There are nine tests, so any tenth answer fails this at once.
  claim every later in 0..@answers.size {
    every earlier in 0..later { @answers[earlier].test != @answers[later].test }
  }

pub RepairV1 is Json
pub InquiryV1 is Json
