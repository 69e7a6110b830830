// The key finds one fault at a time, so a king who has two is mended in two goes.
import test_tabs { css }
import ./steps {
  all_looks_well, cannot_tell, hangs_true, left_high, mended, press_each, press_keys, prompt,
  restring_the_knee, second_fault_warnings, shows_no_verdict, start, tonight,
}

with test_tabs

test "just the verdicts that name a fault or a tie say to record the repair, and only once" {
  cases: [([Str], Str, Int)] = [
    (["One foot drags", "Neither one"], "Fault found", 1),
    (all_looks_well, "Fault found", 1),
    (["One foot drags", cannot_tell, cannot_tell, cannot_tell], "Too close to call", 1),
    ([hangs_true, "He nods", left_high, left_high], "All clear", 0),
    (["One foot drags", "His right, all the way"], "No match", 0),
    (["One foot drags"], "Test 2 · Left step", 0),
  ]
  (answers, legend, times) = each(cases)
  tab = start(answers)
  expect prompt(tab)[0] == legend and second_fault_warnings(tab) == times
}

test "a second fault is found and mended, and the hand strings aren't blamed" {
  tab = start(restring_the_knee)
  press_each(tab, [left_high, hangs_true, left_high, "He sinks, with no nod"])
  press_keys(tab, ["m"])
  expect tab.texts(css("summary")) == ["Back string slack", "Back string snapped"]
  expect tab.is_visible(mended(:back_snapped)) and tonight(tab).size == 1

  press_each(tab, [mended(:back_slack)])
  for answer in ["He nods", hangs_true, left_high, left_high] {
    expect shows_no_verdict(tab)
    press_each(tab, [answer])
  }

  expect prompt(tab)[0] == "Ready to go on"
  expect tonight(tab) == ["Left knee string snapped: Passed", "Back string slack: Passed"]
}

test "a second fault that shows after a passed check is mended too, and both repairs pass" {
  tab = start(restring_the_knee)
  press_each(tab, [left_high, "One hand hangs low", "His left, only a little"])
  expect prompt(tab)[1] == "Left hand string slack"

  press_keys(tab, ["m"])
  press_each(tab, [left_high, hangs_true, left_high, "He nods"])
  expect prompt(tab)[0] == "Ready to go on"
  expect tonight(tab) == ["Left knee string snapped: Passed", "Left hand string slack: Passed"]
}

test "a crossed pair whose right string has snapped is mended in two goes" {
  tab = start(["One foot drags", "Neither one"])
  expect tab.texts(css(".offer")) == ["Knee strings crossed", "Left knee string slack"]

  press_each(tab, ["Knee strings crossed", mended(:knees_crossed), left_high, "One foot drags"])
  expect prompt(tab)[0] == "Test 3 · Right step"
  press_each(tab, ["Neither one"])
  expect prompt(tab)[1] == "Right knee string snapped"
  expect tonight(tab) == ["Knee strings crossed: Passed"]
}
