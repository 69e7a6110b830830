import test_tabs { css, open_tab }
import ./steps { all_looks_well, hangs_true, left_high, lit_lamps, press_each }

with test_tabs

test "the dragging left foot is traced, and gets its repair note" {
  tab = open_tab("/")
  press_each(tab, ["One foot drags", "His left, only a little"])
  expect steps.prompt(tab)[..2] == ["Fault found", "Left knee string slack"]
  expect tab.texts(css(".repair li")) == [
    "Loosen the knot at the end of the leg bar on his left.",
    "With the control level, draw the thread through until his left foot stands flat.",
    "Tie it off with two half hitches.",
  ]
  expect lit_lamps(tab) == [:left_knee_slack]
  expect tab.count(css(".answer")) == 0
}

test "each of the nine tests is asked in its own words, with its own answers" {
  tab = open_tab("/")
  var unasked: List<key.Test> = key.Test.all
  while not unasked.is_empty() {
    lines = steps.prompt(tab)
    test =
      unasked.first_where(it => lines[0].ends_with(it.title)) else panic("{lines[0]} isn't new")
    expect lines[1] == key.instruction(test) and lines[2] == key.question(test)
    expect tab.texts(css(".answer > span")) == test.signs.map(sign => "{sign.label}")
    unasked.retain(other => other != test)
    press_each(tab, ["I can't tell"])
  }
}

test "a king with nothing wrong gets the all clear" {
  tab = open_tab("/")
  press_each(tab, all_looks_well)
  press_each(tab, ["His left, all the way"])
  expect steps.prompt(tab)[1] == "His strings seem sound"
}

test "answers that disagree name no fault" {
  tab = open_tab("/")
  press_each(tab, ["One foot drags", "His right, all the way"])
  expect steps.prompt(tab)[1] == "No single fault fits"
  expect lit_lamps(tab).is_empty()
  expect tab.count(css(".repair")) == 0
}

// These were worked out by hand from the stringing plan.
const trails: [([Str], Str)] = [
  (["His head droops", "Only as far as level"], "Head string slack"),
  (["His head droops", "It stays on his chest"], "Head string snapped"),
  (["One hand hangs low", "His left, only a little"], "Left hand string slack"),
  (["One hand hangs low", "Neither one"], "Left hand string snapped"),
  (["One hand hangs low", left_high, "His right, only a little"], "Right hand string slack"),
  (["One hand hangs low", left_high, "Neither one"], "Right hand string snapped"),
  (["One foot drags", "His left, only a little"], "Left knee string slack"),
  (["One foot drags", "Neither one"], "Left knee string snapped"),
  (["One foot drags", left_high, "His right, only a little"], "Right knee string slack"),
  (["One foot drags", left_high, "Neither one"], "Right knee string snapped"),
  ([hangs_true, "He nods", "His right, all the way"], "Knee strings crossed"),
  ([hangs_true, "He nods", left_high], "Hand strings crossed"),
]

test "each fault that can be singled out is reached by describing it" {
  (answers, title) = each(trails)
  tab = open_tab("/")
  press_each(tab, answers)
  expect steps.prompt(tab)[..2] == ["Fault found", title]
  expect lit_lamps(tab).map(fault => "{fault.title}") == [title]
}
