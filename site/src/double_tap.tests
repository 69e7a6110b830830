// The second half of a double tap presses nothing, whichever button the first half was on.
import test_tabs { css, open_tab, wait }
import ./steps {
  feels_fine, lamp, mended, press_each, press_keys, prompt, recorded, take_back, tally,
}

with test_tabs

test "a double tap answers only one test" {
  tab = open_tab("/")
  tab.click("I can't tell")
  tab.click("I can't tell")
  expect prompt(tab)[0] == "Test 2 · Both knees"
}

test "a double tap on an answer still answers just its own test" {
  tab = open_tab("/")
  tab.double_click("One foot drags")
  expect tab.texts(css(".said")) == ["Level hang: One foot drags"]
}

test "a tap is ignored for 350 ms after the latest change, even one by a quick key" {
  tab = open_tab("/")
  press_keys(tab, ["3"], gap: each(0ms, 200ms, 400ms))
  press_keys(tab, ["0"], gap: 349ms)
  tab.click("Neither one")
  expect prompt(tab)[0] == "Test 3 · Right step"
  wait(1ms)
  tab.click("Neither one")
  expect prompt(tab)[1] == "Right knee string snapped"
}

test "the second half of a double tap on Undo takes nothing back" {
  tab = open_tab("/")
  press_each(tab, ["One foot drags", "Start over"])
  tab.click("Undo")
  tab.click(take_back(:hang))
  expect tab.texts(css(".said")) == ["Level hang: One foot drags"]
}

test "Undo isn't there for the second half of a double tap on Start over" {
  tab = open_tab("/")
  press_each(tab, ["One foot drags"])
  tab.click("Start over")
  wait(349ms)
  expect not tab.is_visible("Undo")
  wait(1ms)
  expect tab.is_visible("Undo")
}

test "a double tap records one repair, and presses nothing else" {
  tab = open_tab("/")
  press_each(tab, ["One foot drags", each("Neither one", lamp(:left_knee_snapped))])
  tab.double_click(mended(:left_knee_snapped))
  wait(settle_time)
  expect recorded(tab) == [:left_knee_snapped] and tab.count(css(".said, dialog")) == 0
}

test "a card stays open if its press came too soon to be recorded" {
  tab = open_tab("/")
  for target in ["One foot drags", lamp(:head_slack), mended(:head_slack)] { tab.click(target) }
  expect recorded(tab) == [] and tab.count(css("dialog")) == 1
}

test "a double tap crosses off one string, and presses nothing else" {
  tab = open_tab("/")
  tab.resize(each(390, 1280), 700)
  press_each(tab, [lamp(:head_slack)])
  tab.double_click(feels_fine)
  wait(settle_time)
  expect tab.texts(css(".said")) == ["Head string: Feels fine"] and tab.count(css("dialog")) == 0
}

test "a card stays open if its feel came too soon to be taken" {
  tab = open_tab("/")
  for target in ["His head droops", lamp(:head_slack), feels_fine] { tab.click(target) }
  expect tab.count(css(".said")) == 1 and tab.count(css("dialog")) == 1
}

test "a double click that opens a card doesn't cross off its string" {
  tab = open_tab("/")
  tab.resize(1100, 760)
  beneath = tab.bounding_box(lamp(:head_snapped))
  tab.double_click(lamp(:head_snapped))
  expect tab.bounding_box(feels_fine).overlaps(beneath) and tab.count(css(".said")) == 0
}

test "a double click that closes a card doesn't press the answer beneath it" {
  tab = open_tab("/")
  tab.resize(1280, 900)
  beneath = tab.bounding_box("His head droops")
  press_each(tab, ["Head string slack: in play"])
  expect tab.bounding_box("Close").overlaps(beneath)
  tab.double_click("Close")
  expect tab.count(css("dialog")) == 0 and tally(tab) == "14 of 14 in play"
}
