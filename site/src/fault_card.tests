import test_tabs { css, open_tab }
import ./steps { feels_fine, lamp, press_each, start }

with test_tabs

test "a lamp opens its fault's card, without answering anything" {
  tab = open_tab("/")
  tab.click("Right hand string slack: in play")
  expect tab.texts(css(".standing")) == ["Still in play"]
  expect tab.texts(css(".route"))
    == ["From the end of the hand bar on his right, down to his right hand."]
  expect tab.texts(css(".symptom")) == [
    "Level hang: One hand hangs low",
    "Right wave: His right, only a little",
    "Both hands: His right is lower",
  ]
  expect tab.texts(css("dialog .repair li"))[0]
    == "Loosen the knot at the end of the hand bar on his right."
  expect tab.count(css("dialog [data-string=right_hand] .flaw")) == 1

  tab.click("Close")
  expect tab.count(css("dialog")) == 0 and steps.tally(tab) == "14 of 14 in play"
}

test "a cleared fault's card names just the answers that cleared it" {
  tab = open_tab("/")
  press_each(tab, ["One foot drags", "His left, all the way", "I can't tell"])
  tab.click("Knee strings crossed: cleared")
  expect tab.texts(css(".standing")) == ["Cleared by level hang, left step"]
  tab.press("escape")
  tab.click("Left knee string slack: cleared")
  expect tab.texts(css(".standing")) == ["Cleared by left step"]
}

test "each card but a crossed pair's crosses off its own string, and closes" {
  fault = each(Fault.all)
  tab = start([lamp(fault)])
  expect tab.is_visible(feels_fine) == (fault.trouble != :crossed)
  if fault.trouble == :crossed { return }

  press_each(tab, [feels_fine])
  (string, _) = fault.title.cut_last(' ')
  expect tab.count(css("dialog")) == 0 and tab.texts(css(".said")) == ["{string}: Feels fine"]
  expect steps.lit_lamps(tab) == Fault.all.filter(other => not other.title.starts_with(string))

  press_each(tab, [lamp(fault)])
  expect tab.texts(css(".standing")) == ["Cleared by feel"] and not tab.is_visible(feels_fine)
}

test "on a phone, a feel needs no scrolling, and brings the verdict that it changes into view" {
  (width, height) = each((320, 480), (740, 360))
  tab = open_tab("/")
  tab.resize(width, height)
  press_each(tab, ["One foot drags", "Neither one"])
  press_each(tab, [each(lamp(:left_knee_slack), "Left knee string slack")])
  box = tab.bounding_box(feels_fine)
  expect 0.0 <= box.y <= F64(height) - box.height

  press_each(tab, [feels_fine])
  expect steps.prompt(tab)[0] == "No match" and tab.bounding_box(css(".prompt")).y >= 0.0

  // The keys still work, even if the button that opened the card has gone.
  tab.press("backspace")
  expect steps.prompt(tab)[1] == "Left knee string snapped"
}
