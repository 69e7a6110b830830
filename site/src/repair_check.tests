// The check that follows a repair, and the way from it to "Ready to go on".
import test_tabs { css, open_tab }
import ./steps {
  cannot_tell, check_legend, hangs_true, lamp, left_high, lit_lamps, mended, press_each, press_keys,
  prompt, restring_the_knee, shows_no_verdict, start, take_back, take_back_repair, tally, tonight,
  warning,
}
import ./verdict { open_test, stage_of }
import ./walks { walk }

with test_tabs

const left_step = "Rock the leg bar, raising the end on his left."

test "a repair is followed by a test of whether it has worked" {
  tab = open_tab("/")
  press_each(tab, ["One hand hangs low", "His left, all the way", "Neither one"])
  expect not tab.is_visible(check_legend) and tab.count(css(".thumbnail")) == 0

  press_each(tab, [mended(:right_hand_snapped)])
  expect prompt(tab)
    == [check_legend, "Rock the hand bar, raising the end on his right.", "Which hand lifts?"]
  expect tab.texts(css(".answers button > span")) == [
    "His right, all the way",
    "His right, only a little",
    "His left, all the way",
    "Neither one",
    "I can't tell",
  ]
  expect tab.attribute(css("figure .arrow"), "data-arrow") == "right_hand"

  tab.press("4")
  expect prompt(tab)[..2] == ["Fault found", "Right hand string snapped"]
}

test "a good repair passes its check, and he's ready once every fault is cleared" {
  tab = start(restring_the_knee)
  expect tally(tab) == "14 of 14 in play" and tab.count(css(".said")) == 0
  expect prompt(tab)[..2] == [check_legend, left_step]
  expect tonight(tab) == ["Left knee string snapped: Not checked"]

  press_each(tab, [left_high])
  expect tonight(tab) == ["Left knee string snapped: Passed"]
  expect tally(tab) == "11 of 14 in play" and prompt(tab)[0] == "Test 2 · Level hang"

  press_each(tab, [hangs_true])
  expect prompt(tab)[0] == "Test 3 · Left wave"
  press_each(tab, [left_high])
  expect tally(tab) == "2 of 14 in play" and prompt(tab)[0] == "Test 4 · Nod"
  expect shows_no_verdict(tab)

  press_each(tab, ["He nods"])
  expect prompt(tab)[0] == "Ready to go on"
}

test "the back string's two notes lead to the same check" {
  tab = open_tab("/")
  press_each(tab, ["Nothing, he hangs true", "He sinks, with no nod"])
  snapped = tab.texts(css("details:last-child li"))
  expect snapped[0].starts_with("Feel up the string from the eye between his shoulders.")
  expect not snapped.join(" ").contains("cross")

  press_each(tab, [mended(each(Fault.back_slack, Fault.back_snapped))])
  expect prompt(tab) == [check_legend, "Tip the nose of the control down.", "Does he nod?"]
}

test "in a tie between two strings, the check is for the one that was mended" {
  tab = open_tab("/")
  press_each(tab, ["One foot drags", "I can't tell", "I can't tell", "I can't tell"])
  expect prompt(tab)[1] == "It's one of these four"

  press_each(tab, [css("summary", text: "Right knee string slack"), mended(:right_knee_slack)])
  expect prompt(tab)[..2] == [check_legend, "Rock the leg bar, raising the end on his right."]
}

test "a check is asked even if its test was unclear before the repair" {
  tab = open_tab("/")
  press_each(tab, ["His head droops", "I can't tell"])
  expect tab.texts(css("summary")) == ["Head string slack", "Head string snapped"]
  expect tab.texts(css(".retries button")) == ["Retry look up"]

  press_each(tab, [mended(each(Fault.head_slack, Fault.head_snapped))])
  expect prompt(tab)[..2] == [check_legend, "Tip the nose of the control up."]
}

test "a check takes the place of an open confirming test, for a tie as for a single fault" {
  to_tie: [Str] = [hangs_true, cannot_tell, left_high, left_high, "Retry nod"]
  to_fault: [Str] = [hangs_true, "He nods", left_high, cannot_tell, cannot_tell, "Retry left wave"]
  tab = start(each(to_tie, to_fault))
  expect tab.is_visible(warning) and not tab.is_visible(check_legend)
  press_each(tab, [mended(lit_lamps(tab)[0])])
  expect not tab.is_visible(warning) and tab.is_visible(check_legend)
}

test "an unclear check ends in the warning, and can be retried" {
  tab = start([hangs_true, "He sinks, with no nod", mended(:back_snapped), "I can't tell"])
  expect tally(tab) == "14 of 14 in play"

  press_each(tab, [hangs_true, left_high, left_high])
  expect tab.texts(css("summary")) == ["Back string slack", "Back string snapped"]
  expect tab.is_visible(warning) and tonight(tab) == ["Back string snapped: Not checked"]

  press_each(tab, ["Retry nod"])
  expect prompt(tab)[..2] == [check_legend, "Tip the nose of the control down."]
  press_each(tab, ["He nods"])
  expect prompt(tab)[0] == "Ready to go on" and tonight(tab) == ["Back string snapped: Passed"]
}

test "the check, the later answers and then the repair can be taken back" {
  tab = start(restring_the_knee)
  press_each(tab, [left_high, hangs_true, left_high, "He nods"])
  expect tab.name_of(take_back(:left_step)) == "Take back left step, restores 1"

  press_each(tab, [take_back(:left_step)])
  press_keys(tab, ["m"])
  expect prompt(tab)[..2] == [check_legend, left_step] and lit_lamps(tab) == [:knees_crossed]
  expect shows_no_verdict(tab) and tab.count(take_back_repair()) == 0

  press_keys(tab, ["backspace", "backspace", "backspace"])
  expect tally(tab) == "14 of 14 in play"
  expect tonight(tab) == ["Left knee string snapped: Not checked"]

  press_keys(tab, ["backspace"])
  expect not tab.is_visible("Tonight's repairs")
  expect tab.texts(css(".said")) == ["Level hang: One foot drags", "Left step: Neither one"]
  expect prompt(tab)[1] == "Left knee string snapped"
}

test "a check that's taken back is open again, even if the other answers clear every fault" {
  var inquiry = Inquiry()
  inquiry.record_repair(:head_slack)
  walk(edit inquiry, none, [])
  inquiry.take_back(:test(:look_up))
  expect inquiry.suspects().is_empty()
  expect stage_of(inquiry) == :checking(:look_up) and open_test(inquiry) == :look_up
}

test "a check that's open again with every lamp out isn't taken for a felt string's test" {
  tab = start([lamp(:head_slack), mended(:head_slack)])
  press_each(tab, ["He looks right up", hangs_true, "He nods", left_high, left_high])
  expect prompt(tab)[0] == "Ready to go on"

  press_each(tab, [take_back(:look_up)])
  expect prompt(tab)[0] == check_legend and tally(tab) == "0 of 14 in play"
  expect tonight(tab) == ["Head string slack: Passed"] and not tab.screen().contains("feels fine")
  expect tab.texts(css("figcaption")) == ["A sound king does this."]
}
