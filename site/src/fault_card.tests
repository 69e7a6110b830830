import test_tabs { css, open_tab }
import ./steps { press_each }

with test_tabs

test "a lamp opens its fault's card, without answering anything" {
  tab = open_tab("/")
  tab.click("Right hand string slack: in play")
  expect tab.texts(css(".standing")) == ["Still in play"]
  expect tab.texts(css(".route"))
    == ["From the end of the hand bar on his right, down to his right hand."]
  expect tab.texts(css(".symptom")) == [
    "Level hang: One hand hangs low",
    "Right wave: His right, only a little",
    "Both hands: His right is lower",
  ]
  expect tab.texts(css("dialog .repair li"))[0]
    == "Loosen the knot at the end of the hand bar on his right."
  expect tab.count(css("dialog [data-string=right_hand] .flaw")) == 1

  tab.click("Close")
  expect tab.count(css("dialog")) == 0 and steps.tally(tab) == "14 of 14 in play"
}

test "a cleared fault's card names just the answers that cleared it" {
  tab = open_tab("/")
  press_each(tab, ["One foot drags", "His left, all the way", "I can't tell"])
  tab.click("Knee strings crossed: cleared")
  expect tab.texts(css(".standing")) == ["Cleared by level hang, left step"]
  tab.press("escape")
  tab.click("Left knee string slack: cleared")
  expect tab.texts(css(".standing")) == ["Cleared by left step"]
}

test "a double click that closes a card doesn't press the answer beneath it" {
  tab = open_tab("/")
  tab.resize(1280, 900)
  beneath = tab.bounding_box("His head droops")
  press_each(tab, ["Head string slack: in play"])
  expect tab.bounding_box("Close").overlaps(beneath)
  tab.double_click("Close")
  expect tab.count(css("dialog")) == 0 and steps.tally(tab) == "14 of 14 in play"
}
