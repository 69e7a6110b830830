import test_tabs { css, open_tab }
import ./steps { lamp, mended, press_each, recorded, start, tally }

with test_tabs

test "a verdict's note records its fault, and puts the answers aside" {
  tab = open_tab("/")
  press_each(tab, ["One foot drags", "Neither one"])
  expect tab.texts(css(".repair > :last-child button")) == ["I've mended this"]

  press_each(tab, [mended(:left_knee_snapped)])
  expect recorded(tab) == [:left_knee_snapped]
  expect tally(tab) == "14 of 14 in play" and tab.count(css(".said")) == 0
  expect tab.count(css("figure [data-glow=full]")) == 6
  tab.click(lamp(:head_slack))
  expect tab.texts(css(".standing")) == ["Still in play"]
}

test "each note of a tie records just its own fault" {
  fault = each(Fault.back_slack, Fault.back_snapped)
  tab = open_tab("/")
  press_each(tab, ["Nothing, he hangs true", "He sinks, with no nod", mended(fault)])
  expect recorded(tab) == [fault]
}

test "any lamp's card records its fault and closes, whether or not the lamp is lit" {
  fault = each(Fault.all)
  tab = start(["One foot drags", lamp(fault), mended(fault)])
  expect recorded(tab) == [fault] and tab.count(css("dialog")) == 0
}

// A crossed pair whose right string has snapped gives these answers too.
test "a string that seems snapped is felt before it's cut, in case it's whole and crossed" {
  tab = open_tab("/")
  press_each(tab, ["One foot drags", "Neither one"])
  expect steps.prompt(tab)[1] == "Left knee string snapped"
  expect tab.texts(css(".repair li p"))[..4] == [
    "Feel up the string from his left knee. If it's whole, cut nothing.",
    "A whole string that runs to the wrong end of the leg bar, not the end on his left, means a crossed pair.",
    "Any other whole string is more likely slack.",
    "If it's broken, cut away both loose ends, so that they can't snag.",
  ]
}

test "a snapped string's note opens the card of a likelier fault, and records nothing" {
  tab = open_tab("/")
  press_each(tab, ["His head droops", "It stays on his chest"])
  expect tab.texts(css("li:has(.offer) > *"))
    == ["A whole string is more likely slack.", "Head string slack"]
  press_each(tab, ["Head string slack"])
  expect tab.texts(css("dialog h2")) == ["Head string slack"]
  expect recorded(tab) == [] and tally(tab) == "1 of 14 in play"
}

test "on a phone, a card that's offered on another takes its place, and starts at its top" {
  tab = open_tab("/")
  tab.resize(390, 600)
  press_each(tab, [lamp(:right_hand_snapped), "Right hand string slack"])
  expect tab.texts(css("dialog h2")) == ["Right hand string slack"]
  expect tab.bounding_box(css("dialog h2")).y >= 0.0 and tab.is_focused("Close")

  press_each(tab, [mended(:right_hand_slack)])
  tab.press("1")
  expect steps.tonight(tab) == ["Right hand string slack: Passed"]
}
