// The check that follows a repair, and the way from it to "Ready to go on".
import test_tabs { css }
import ./steps {
  check_legend, hangs_true, lamp, left_high, lit_lamps, mended, press_each, press_keys, prompt,
  restring_the_knee, shows_no_verdict, start, take_back, take_back_repair, tally, tonight, warning,
}

with test_tabs

const left_step = "Rock the leg bar, raising the end on his left."

test "a good repair passes its check, and he's ready once every fault is cleared" {
  tab = start(restring_the_knee)
  expect tally(tab) == "14 of 14 in play" and tab.count(css(".said")) == 0
  expect prompt(tab)[..2] == [check_legend, left_step]
  expect tonight(tab) == ["Left knee string snapped: Not checked"]

  press_each(tab, [left_high])
  expect tonight(tab) == ["Left knee string snapped: Passed"]
  expect tally(tab) == "11 of 14 in play" and prompt(tab)[0] == "Test 2 · Level hang"

  press_each(tab, [hangs_true])
  expect prompt(tab)[0] == "Test 3 · Left wave"
  press_each(tab, [left_high])
  expect tally(tab) == "2 of 14 in play" and prompt(tab)[0] == "Test 4 · Nod"
  expect shows_no_verdict(tab)

  press_each(tab, ["He nods"])
  expect prompt(tab)[0] == "Ready to go on"
}

test "an unclear check ends in the warning, and can be retried" {
  tab = start([hangs_true, "He sinks, with no nod", mended(:back_snapped), "I can't tell"])
  expect tally(tab) == "14 of 14 in play"

  press_each(tab, [hangs_true, left_high, left_high])
  expect tab.texts(css("summary")) == ["Back string slack", "Back string snapped"]
  expect tab.is_visible(warning) and tonight(tab) == ["Back string snapped: Not checked"]

  press_each(tab, ["Retry nod"])
  expect prompt(tab)[..2] == [check_legend, "Tip the nose of the control down."]
  press_each(tab, ["He nods"])
  expect prompt(tab)[0] == "Ready to go on" and tonight(tab) == ["Back string snapped: Passed"]
}

test "the check, the later answers and then the repair can be taken back" {
  tab = start(restring_the_knee)
  press_each(tab, [left_high, hangs_true, left_high, "He nods"])
  expect tab.name_of(take_back(:left_step)) == "Take back left step, restores 1"

  press_each(tab, [take_back(:left_step)])
  press_keys(tab, ["m"])
  expect prompt(tab)[..2] == [check_legend, left_step] and lit_lamps(tab) == [:knees_crossed]
  expect shows_no_verdict(tab) and tab.count(take_back_repair()) == 0

  press_keys(tab, ["backspace", "backspace", "backspace"])
  expect tally(tab) == "14 of 14 in play"
  expect tonight(tab) == ["Left knee string snapped: Not checked"]

  press_keys(tab, ["backspace"])
  expect not tab.is_visible("Tonight's repairs")
  expect tab.texts(css(".said")) == ["Level hang: One foot drags", "Left step: Neither one"]
  expect prompt(tab)[1] == "Left knee string snapped"
}

test "a check that's open again with every lamp out isn't taken for a felt string's test" {
  tab = start([lamp(:head_slack), mended(:head_slack)])
  press_each(tab, ["He looks right up", hangs_true, "He nods", left_high, left_high])
  expect prompt(tab)[0] == "Ready to go on"

  press_each(tab, [take_back(:look_up)])
  expect prompt(tab)[0] == check_legend and tally(tab) == "0 of 14 in play"
  expect tonight(tab) == ["Head string slack: Passed"] and not tab.screen().contains("feels fine")
  expect tab.texts(css("figcaption")) == ["A sound king does this."]
}
