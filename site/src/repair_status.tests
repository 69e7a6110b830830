import test_tabs { css, open_tab }
import ./inquiry { Observation }
import ./key { Sign, Test }
import ./rig { String }
import ./steps {
  check_legend, hangs_true, lamp, left_high, mended, press_each, press_keys, prompt,
  restring_the_knee, start, tally, tonight,
}

type Event = mend(Fault) | saw(Test, Sign) | unclear(Test) | feel(String) | take_back(Test)

fn statuses(events: [Event]) -> List<Status> {
  var inquiry = Inquiry()
  for event in events {
    match event {
      :mend(fault) => inquiry.record_repair(fault)
      :saw(test, sign) => inquiry.give(Observation { test, seen: sign })
      :unclear(test) => inquiry.give(Observation { test, seen: none })
      :feel(string) => inquiry.feel(string)
      :take_back(test) => inquiry.take_back(:test(test))
    }
  }

  List.filled_by(inquiry.repairs.size, place => status_of(inquiry, place))
}

const knee: Event = :mend(:left_knee_snapped)
const head: Event = :mend(:head_slack)
const steps_high: Event = :saw(:left_step, :left_high)
const steps_little: Event = :saw(:left_step, :left_little)
const hangs_well: Event = :saw(:hang, :hangs_true)

test "a repair's own check passes it, fails it or leaves it unchecked" {
  expect statuses([knee]) == [:not_checked]
  expect statuses([knee, steps_high]) == [:passed]
  expect statuses([knee, steps_little]) == [:failed]
  expect statuses([knee, :unclear(:left_step)]) == [:not_checked]
}

test "a failed check outranks any pass" {
  expect statuses([knee, hangs_well, steps_little]) == [:failed]
  expect statuses([knee, steps_little, knee, steps_high]) == [:failed, :passed]
}

test "another test passes it only if he's sound in it, and it would have shown the fault" {
  expect statuses([knee, :unclear(:left_step), hangs_well]) == [:passed]
  expect statuses([knee, :saw(:nod, :nods)]) == [:not_checked]
  expect statuses([knee, :saw(:hang, :head_droops)]) == [:not_checked]
  expect statuses([knee, :saw(:hang, :foot_drags)]) == [:not_checked]
}

test "answers that a later repair put aside count, but not earlier ones or those taken back" {
  expect statuses([knee, head, hangs_well, head]) == [:passed, :passed, :not_checked]
  expect statuses([hangs_well, steps_little, knee]) == [:not_checked]
  expect statuses([knee, each(steps_high, steps_little), :take_back(:left_step)]) == [:not_checked]
}

test "a later repair's check can pass an earlier repair, but can't fail it" {
  expect statuses([knee, knee, steps_high]) == [:passed, :passed]
  expect statuses([knee, knee, steps_little]) == [:not_checked, :failed]
  expect statuses([knee, steps_high, knee, steps_little]) == [:passed, :failed]
}

test "a feel doesn't pass a repair, even once it's been put aside" {
  expect statuses([knee, :feel(:left_knee)]) == [:not_checked]
  expect statuses([knee, :feel(:left_knee), head]) == [:not_checked, :not_checked]
}

test "tonight's repairs are listed oldest first, repeats included, with how each has fared"
    with test_tabs {
  tab = open_tab("/")
  press_each(tab, ["One foot drags", "Neither one"])
  expect not tab.is_visible("Tonight's repairs")

  press_each(tab, [mended(:left_knee_snapped), "Neither one"])
  press_each(tab, [mended(:left_knee_snapped), "His left, all the way"])
  press_each(tab, [lamp(:head_slack), mended(:head_slack)])
  expect tab.is_visible("Tonight's repairs")
  expect tonight(tab) == [
    "Left knee string snapped: Failed its check",
    "Left knee string snapped: Passed",
    "Head string slack: Not checked",
  ]
}

test "a string that's restrung too long fails its check, and is mended again" with test_tabs {
  tab = start(restring_the_knee)
  press_each(tab, ["His left, only a little"])
  expect tonight(tab) == ["Left knee string snapped: Failed its check"]
  expect prompt(tab)[1] == "Left knee string slack"

  press_keys(tab, ["m"])
  press_each(tab, [left_high])
  both: List<Text> = [
    "Left knee string snapped: Failed its check",
    "Left knee string slack: Passed",
  ]
  expect tonight(tab) == both

  before = tab.screen()
  tab.reload()
  expect tab.screen() == before

  press_each(tab, ["Start over"])
  expect tonight(tab) == []
  press_each(tab, ["Undo"])
  expect tonight(tab) == both and tab.texts(css(".said")) == ["Left step: {left_high}"]
}

test "of two repairs in a row, the first is passed by a later test" with test_tabs {
  tab = start([lamp(:right_hand_snapped), mended(:right_hand_snapped)])
  expect prompt(tab)[..2] == [check_legend, "Rock the hand bar, raising the end on his right."]
  press_each(tab, [lamp(:head_slack), mended(:head_slack)])
  expect prompt(tab)[..2] == [check_legend, "Tip the nose of the control up."]

  press_each(tab, ["He looks right up"])
  expect tally(tab) == "12 of 14 in play"
  expect tonight(tab) == ["Right hand string snapped: Not checked", "Head string slack: Passed"]
  press_each(tab, [hangs_true])
  expect tonight(tab) == ["Right hand string snapped: Passed", "Head string slack: Passed"]
}
