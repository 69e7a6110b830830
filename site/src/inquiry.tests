fn answered(answers: [(Test, Sign?)]) -> Inquiry {
  var inquiry = Inquiry()
  for (test, seen) in answers { inquiry.give(Observation { test, seen }) }
  inquiry
}

const knee_faults: List<Fault> = [
  :left_knee_slack, :left_knee_snapped, :right_knee_slack, :right_knee_snapped,
]

test "each answer narrows the suspects" {
  expect Inquiry().suspects().size == 14
  expect answered([(:hang, :foot_drags)]).suspects() == knee_faults
  expect answered([(:hang, :foot_drags), (:left_step, :neither)]).suspects() == [:left_knee_snapped]
}

test "answers that disagree leave no suspect" {
  expect answered([(:hang, :foot_drags), (:left_step, :right_high)]).suspects().is_empty()
}

test "a second answer to a test is ignored" {
  expect answered([(:hang, :foot_drags), (:hang, :hand_low)]).suspects() == knee_faults
}

test "taking back an early answer leaves out what a later one also rules out" {
  var inquiry = answered([(:hang, :foot_drags), (:left_step, :left_high)])
  expect inquiry.cleared_only_by(:test(:hang)).size == 9
  expect inquiry.cleared_only_by(:test(:left_step)) == [:left_knee_slack, :left_knee_snapped]

  inquiry.take_back(:test(:hang))
  expect inquiry.suspects().size == 11
  expect not inquiry.is_in_play(:knees_crossed)
}

test "taking back an answer that was never given changes nothing" {
  var inquiry = answered([(:hang, :foot_drags)])
  expect inquiry.cleared_only_by(:test(:nod)).is_empty()
  inquiry.take_back(:test(:nod))
  expect inquiry.suspects() == knee_faults
}

test "a saved answer is read back exactly if its test offers its sign" {
  (test, sign) = (each(Test.all), each(Sign.all))
  saved = "\{\"answers\":[\{\"test\":\"{test.name}\",\"seen\":\"{sign.name}\"}]}"
  if test.signs.has(sign) {
    expect json.try_decode<Inquiry>(saved) == answered([(test, sign)])
  } else {
    expect json.try_decode<Inquiry>(saved) is none
  }
}

test "a repair puts the answers aside, and taking it back brings them back in order" {
  before = answered([(:left_step, none), (:hang, :foot_drags)])
  var inquiry = copy before
  inquiry.record_repair(:left_knee_slack)
  expect inquiry.answers.is_empty() and inquiry.suspects() == Fault.all

  inquiry.take_back_repair()
  expect inquiry == before
}

test "only the last repair is taken back, and only while no answer follows it" {
  var inquiry = answered([(:hang, :foot_drags)])
  inquiry.record_repair(:left_knee_snapped)
  inquiry.give(Observation { test: :left_step, seen: :left_little })
  before = inquiry
  inquiry.record_repair(:left_knee_slack)
  for _ in 0..2 {
    inquiry.take_back_repair()
    expect inquiry == before
  }
}

test "a saved repair is read back only if its fault and its answers can be trusted" {
  saved = `{"answers":[],"repairs":[{"fault":"head_slack","put_aside":[{"test":"hang"}]}]}`
  var inquiry = answered([(:hang, none)])
  inquiry.record_repair(:head_slack)
  expect json.try_decode<Inquiry>(saved) == inquiry

  (good, bad) = each(
    ("head_slack", "nose_slack"),
    (`{"test":"hang"}`, `{"test":"hang"},{"test":"hang"}`),
    (`{"test":"hang"}`, `{"test":"hang","seen":"nods"}`),
  )
  expect json.try_decode<Inquiry>(saved.replace(good, bad)) is none
}

test "a feel clears just its string's two faults, and can't be given twice" {
  string = each(String.all)
  var inquiry = Inquiry()
  for _ in 0..2 { inquiry.feel(string) }
  expect inquiry.answers == [Answer.felt_fine(string)]
  expect Fault.all.filter(fault => not inquiry.is_in_play(fault)).map(fault => "{fault.title}")
    == ["{string.label} string slack", "{string.label} string snapped"]
}

test "a saved feel is read back in its turn, unless it's repeated or names no string" {
  var inquiry = Inquiry()
  inquiry.feel(:back)
  inquiry.record_repair(:back_slack)
  inquiry.feel(:head)
  inquiry.give(Observation { test: :hang, seen: none })
  saved = json.encode(inquiry)
  expect json.try_decode<Inquiry>(saved) == inquiry

  feel = each(`{"felt_fine":"head"}`, `{"felt_fine":"back"}`)
  expect json.try_decode<Inquiry>(saved.replace(feel, `{"felt_fine":"nose"}`)) is none
  expect json.try_decode<Inquiry>(saved.replace(feel, "{feel},{feel}")) is none
}
