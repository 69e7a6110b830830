// The answers and repairs outlast a reload. inquiry.tests has which saves can be read.
import test_tabs { css, open_tab }
import ./steps { lamp, load, mended, press_each, press_keys, prompt, recorded, tally, tonight }

with test_tabs

test "the answers outlast a reload, but a new tab starts afresh" {
  tab = open_tab("/")
  press_each(tab, ["One foot drags", "I can't tell"])
  tab.reload()
  expect tally(tab) == "4 of 14 in play" and prompt(tab)[0] == "Test 3 · Right step"
  expect tally(open_tab("/")) == "14 of 14 in play"
}

test "a repair outlasts a reload, but a new tab has none" {
  tab = open_tab("/")
  press_each(tab, [lamp(:head_slack), mended(:head_slack)])
  tab.reload()
  expect recorded(tab) == [:head_slack] and recorded(open_tab("/")) == []
}

test "saved answers that can't be trusted are dropped" {
  tab = open_tab("/")
  load(tab, `{"answers":[{"test":"hang","seen":"hand_low"}]}`)
  expect tally(tab) == "4 of 14 in play"

  answered_twice = `{"answers":[{"test":"hang","seen":"hand_low"},{"test":"hang","seen":null}]}`
  not_on_offer = `{"answers":[{"test":"hang","seen":"nods"}]}`
  load(tab, each("nonsense", answered_twice, not_on_offer))
  expect tally(tab) == "14 of 14 in play" and tab.count(css(".said")) == 0
}

test "answers and repairs that were saved before there were feels still open" {
  saved = """
    \{"answers":[\{"test":"right_step","seen":"right_high"}],
    "repairs":[\{"fault":"right_knee_snapped","put_aside":[\{"test":"hang","seen":"foot_drags"},
    \{"test":"left_step"},\{"test":"right_step","seen":"neither"}]}]}
    """
  tab = open_tab("/")
  load(tab, saved)
  expect tab.texts(css(".said")) == ["Right step: His right, all the way"]
  expect tonight(tab) == ["Right knee string snapped: Passed"]

  press_keys(tab, ["backspace", "backspace"])
  expect tab.texts(css(".said"))
    == ["Level hang: One foot drags", "Left step: Couldn't tell", "Right step: Neither one"]
}

test "the key still works when the browser won't save anything" {
  tab = open_tab("/")
  tab.set_storage_full(true)
  press_each(tab, ["One foot drags", "Neither one"])
  expect prompt(tab)[1] == "Left knee string snapped"
}
