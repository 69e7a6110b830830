// The owner's eight cases of seeing a repair through.
import test_tabs { BrowserTab, css }
import ./steps {
  check_legend, hangs_true, lamp, left_high, lit_lamps, mended, press_each, press_keys, prompt,
  restring_the_knee, start, take_back, take_back_repair, tally, tonight, warning,
}

with test_tabs

const sinks = "He sinks, with no nod"
const left_step = "Rock the leg bar, raising the end on his left."

fn shows_no_verdict(tab: BrowserTab) -> Bool {
  legend = prompt(tab)[0]
  (legend == check_legend or legend.starts_with("Test "))
    and tab.count(css(".repair, .tie, .confirmation, .retries, .flaw")) == 0
    and steps.second_fault_warnings(tab) == 0
}

test "1: a good repair passes its check, and he's ready once every fault is cleared" {
  tab = start(restring_the_knee)
  expect tally(tab) == "14 of 14 in play" and tab.count(css(".said")) == 0
  expect prompt(tab)[..2] == [check_legend, left_step]
  expect tonight(tab) == ["Left knee string snapped: Not checked"]

  press_each(tab, [left_high])
  expect tonight(tab) == ["Left knee string snapped: Passed"]
  expect tally(tab) == "11 of 14 in play" and prompt(tab)[0] == "Test 2 · Level hang"

  press_each(tab, [hangs_true])
  expect prompt(tab)[0] == "Test 3 · Left wave"
  press_each(tab, [left_high])
  expect tally(tab) == "2 of 14 in play" and prompt(tab)[0] == "Test 4 · Nod"
  expect shows_no_verdict(tab)

  press_each(tab, ["He nods"])
  expect prompt(tab)[0] == "Ready to go on"
}

test "2: a string that's restrung too long fails its check, and is mended again" {
  tab = start(restring_the_knee)
  press_each(tab, ["His left, only a little"])
  expect tonight(tab) == ["Left knee string snapped: Failed its check"]
  expect prompt(tab)[1] == "Left knee string slack"

  press_keys(tab, ["m"])
  press_each(tab, [left_high])
  both: List<Text> = [
    "Left knee string snapped: Failed its check",
    "Left knee string slack: Passed",
  ]
  expect tonight(tab) == both

  before = tab.screen()
  tab.reload()
  expect tab.screen() == before

  press_each(tab, ["Start over"])
  expect tonight(tab) == []
  press_each(tab, ["Undo"])
  expect tonight(tab) == both and tab.texts(css(".said")) == ["Left step: {left_high}"]
}

test "3: a second fault is found and mended, and the hand strings aren't blamed" {
  tab = start(restring_the_knee)
  press_each(tab, [left_high, hangs_true, left_high, sinks])
  press_keys(tab, ["m"])
  expect tab.texts(css("summary")) == ["Back string slack", "Back string snapped"]
  expect tab.is_visible(mended(:back_snapped)) and tonight(tab).size == 1

  press_each(tab, [mended(:back_slack)])
  for answer in ["He nods", hangs_true, left_high, left_high] {
    expect shows_no_verdict(tab)
    press_each(tab, [answer])
  }

  expect prompt(tab)[0] == "Ready to go on"
  expect tonight(tab) == ["Left knee string snapped: Passed", "Back string slack: Passed"]
}

test "4: an unclear check ends in the warning, and can be retried" {
  tab = start([hangs_true, sinks, mended(:back_snapped), "I can't tell"])
  expect tally(tab) == "14 of 14 in play"

  press_each(tab, [hangs_true, left_high, left_high])
  expect tab.texts(css("summary")) == ["Back string slack", "Back string snapped"]
  expect tab.is_visible(warning) and tonight(tab) == ["Back string snapped: Not checked"]

  press_each(tab, ["Retry nod"])
  expect prompt(tab)[..2] == [check_legend, "Tip the nose of the control down."]
  press_each(tab, ["He nods"])
  expect prompt(tab)[0] == "Ready to go on" and tonight(tab) == ["Back string snapped: Passed"]
}

test "5: the check, the later answers and then the repair can be taken back" {
  tab = start(restring_the_knee)
  press_each(tab, [left_high, hangs_true, left_high, "He nods"])
  expect tab.name_of(take_back(:left_step)) == "Take back left step, restores 1"

  press_each(tab, [take_back(:left_step)])
  press_keys(tab, ["m"])
  expect prompt(tab)[..2] == [check_legend, left_step] and lit_lamps(tab) == [:knees_crossed]
  expect shows_no_verdict(tab) and tab.count(take_back_repair()) == 0

  press_keys(tab, ["backspace", "backspace", "backspace"])
  expect tally(tab) == "14 of 14 in play"
  expect tonight(tab) == ["Left knee string snapped: Not checked"]

  press_keys(tab, ["backspace"])
  expect not tab.is_visible("Tonight's repairs")
  expect tab.texts(css(".said")) == ["Level hang: One foot drags", "Left step: Neither one"]
  expect prompt(tab)[1] == "Left knee string snapped"
}

test "6: a crossed pair whose right string has snapped is mended in two goes" {
  tab = start(["One foot drags", "Neither one"])
  expect tab.texts(css(".offer")) == ["Knee strings crossed", "Left knee string slack"]

  press_each(tab, ["Knee strings crossed", mended(:knees_crossed), left_high, "One foot drags"])
  expect prompt(tab)[0] == "Test 3 · Right step"
  press_each(tab, ["Neither one"])
  expect prompt(tab)[1] == "Right knee string snapped"
  expect tonight(tab) == ["Knee strings crossed: Passed"]
}

test "7: of two repairs in a row, the first is passed by a later test" {
  tab = start([lamp(:right_hand_snapped), mended(:right_hand_snapped)])
  expect prompt(tab)[..2] == [check_legend, "Rock the hand bar, raising the end on his right."]
  press_each(tab, [lamp(:head_slack), mended(:head_slack)])
  expect prompt(tab)[..2] == [check_legend, "Tip the nose of the control up."]

  press_each(tab, ["He looks right up"])
  expect tally(tab) == "12 of 14 in play"
  expect tonight(tab) == ["Right hand string snapped: Not checked", "Head string slack: Passed"]
  press_each(tab, [hangs_true])
  expect tonight(tab) == ["Right hand string snapped: Passed", "Head string slack: Passed"]
}

test "8: with no repair, a sound king gets the warning and then the plain all clear" {
  tab = start([hangs_true, "He nods", left_high])
  expect prompt(tab)[1] == "Hand strings crossed" and tab.is_visible(warning)
  press_each(tab, [left_high])
  expect prompt(tab)[0] == "All clear" and not tab.is_visible("Ready to go on")
}

test "a check that's open again with every lamp out isn't taken for a felt string's test" {
  tab = start([lamp(:head_slack), mended(:head_slack)])
  press_each(tab, ["He looks right up", hangs_true, "He nods", left_high, left_high])
  expect prompt(tab)[0] == "Ready to go on"

  press_each(tab, [take_back(:look_up)])
  expect prompt(tab)[0] == check_legend and tally(tab) == "0 of 14 in play"
  expect tonight(tab) == ["Head string slack: Passed"] and not tab.screen().contains("feels fine")
  expect tab.texts(css("figcaption")) == ["A sound king does this."]
}

test "a second fault that shows after a passed check is mended too, and both repairs pass" {
  tab = start(restring_the_knee)
  press_each(tab, [left_high, "One hand hangs low", "His left, only a little"])
  expect prompt(tab)[1] == "Left hand string slack"

  press_keys(tab, ["m"])
  press_each(tab, [left_high, hangs_true, left_high, "He nods"])
  expect prompt(tab)[0] == "Ready to go on"
  expect tonight(tab) == ["Left knee string snapped: Passed", "Left hand string slack: Passed"]
}
