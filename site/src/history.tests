import test_tabs { css, open_tab }
import ./rig { Fault }
import ./steps {
  check_legend, lamp, lit_lamps, mended, press_each, prompt, take_back, take_back_repair, tonight,
}

with test_tabs

test "each answer is listed, with how many suspects taking it back would restore" {
  tab = open_tab("/")
  press_each(tab, ["One foot drags", "His left, all the way", "I can't tell"])
  expect tab.texts(css(".said")) == [
    "Level hang: One foot drags",
    "Left step: His left, all the way",
    "Right step: Couldn't tell",
  ]
  expect tab.texts(css(".history small")) == ["restores 9", "restores 2", "restores none"]
}

test "a screen reader hears how many suspects taking an answer back restores" {
  tab = open_tab("/")
  press_each(tab, ["One foot drags", "Neither one"])
  expect tab.name_of(css(".history li:first-child button")) == "Take back level hang, restores none"
  expect tab.name_of(css(".history li:last-child button")) == "Take back left step, restores 3"
}

test "taking back the last answer returns to its test and its lamps" {
  tab = open_tab("/")
  press_each(tab, ["One foot drags"])
  before = (prompt(tab), lit_lamps(tab))
  press_each(tab, ["Neither one", take_back(:left_step)])
  expect (prompt(tab), lit_lamps(tab)) == before
}

test "taking back an earlier answer keeps the later one, and all that it rules out" {
  tab = open_tab("/")
  press_each(tab, ["One foot drags", "His left, all the way", take_back(:hang)])
  lit = lit_lamps(tab)
  expect Fault.all.filter(fault => not lit.has(fault))
    == [:left_knee_slack, :left_knee_snapped, :knees_crossed]
  expect tab.texts(css(".said")) == ["Left step: His left, all the way"]
}

test "taking back a wrong answer gets out of a dead end" {
  tab = open_tab("/")
  press_each(tab, ["One foot drags", "His right, all the way", take_back(:hang)])
  expect prompt(tab)[1] == "Knee strings crossed"
}

test "just the last repair can be taken back, and only while no answer follows it" {
  tab = open_tab("/")
  press_each(tab, [lamp(:head_slack), mended(:head_slack), lamp(:back_slack), mended(:back_slack)])
  expect tab.name_of(take_back_repair()) == "Take back repair, back string slack"
  press_each(tab, ["I can't tell"])
  expect tab.count(take_back_repair()) == 0

  press_each(tab, [take_back(:nod), take_back_repair()])
  expect tonight(tab) == ["Head string slack: Not checked"]
  expect prompt(tab)[..2] == [check_legend, "Tip the nose of the control up."]
}

test "recording a repair and taking it back changes nothing, even across a reload" {
  tab = open_tab("/")
  press_each(tab, ["One foot drags", "I can't tell", "Neither one"])
  before = (tab.screen(), tab.stored(:session, "inquiry"))
  press_each(tab, [mended(:right_knee_snapped)])
  tab.reload()
  if each(false, true) { tab.press("backspace") } else { tab.click(take_back_repair()) }
  expect (tab.screen(), tab.stored(:session, "inquiry")) == before
}
