// Starting over, and the offer to undo it.
import test_tabs { css, open_tab, wait }
import ./steps { feels_fine, lamp, mended, press_each, prompt, recorded, start, tally }

with test_tabs

test "starting over lights every lamp, and can be undone" {
  tab = open_tab("/")
  press_each(tab, ["One foot drags", "Start over"])
  expect tally(tab) == "14 of 14 in play" and tab.count(css(".said")) == 0
  press_each(tab, ["Undo"])
  expect tally(tab) == "4 of 14 in play"
}

test "starting over clears a repair that no answer follows, and Undo brings it back" {
  tab = open_tab("/")
  expect not tab.is_visible("Start over")
  press_each(tab, [lamp(:head_slack), mended(:head_slack), "Start over"])
  expect recorded(tab) == [] and tab.is_visible("Answers and repairs cleared")
  press_each(tab, ["Undo"])
  expect recorded(tab) == [:head_slack]
}

test "the offer to undo lasts ten seconds" {
  tab = open_tab("/")
  press_each(tab, ["One foot drags", "Start over"])
  wait(9900ms)
  expect tab.is_visible("Undo")
  wait(200ms)
  expect not tab.is_visible("Undo")
}

test "the offer to undo goes once a new answer is given" {
  tab = open_tab("/")
  press_each(tab, ["One foot drags", "Start over"])
  expect tab.is_visible("Undo")
  press_each(tab, ["His head droops"])
  expect not tab.is_visible("Undo")
}

test "the offer to undo goes once a repair is recorded" {
  tab = open_tab("/")
  press_each(tab, ["One foot drags", "Start over"])
  expect tab.is_visible("Undo")
  press_each(tab, [lamp(:head_slack), mended(:head_slack)])
  expect not tab.is_visible("Undo")
}

test "Undo brings back a feel, and the offer goes once there's a new one" {
  tab = open_tab("/")
  press_each(tab, [lamp(:head_slack), feels_fine, "Start over", "Undo"])
  expect tab.texts(css(".said")) == ["Head string: Feels fine"]
  press_each(tab, ["Start over", lamp(:back_slack), feels_fine])
  expect not tab.is_visible("Undo")
}

test "Undo is never offered if a quick key answers before it's due" {
  tab = start(["One foot drags"])
  always(
    () => not tab.is_visible("Undo"),
    () => {
      tab.press("s")
      wait(100ms)
      tab.press("1")
      wait(11s)
    },
  )

  expect tab.texts(css(".said")) == ["Level hang: His head droops"]
}

test "a second S doesn't spoil the offer to undo the first" {
  tab = open_tab("/")
  press_each(tab, ["One foot drags", "Neither one"])
  tab.press("s")
  wait(500ms)
  tab.press("s")
  press_each(tab, ["Undo"])
  expect tab.texts(css(".said")) == ["Level hang: One foot drags", "Left step: Neither one"]
  expect prompt(tab)[1] == "Left knee string snapped"
}
