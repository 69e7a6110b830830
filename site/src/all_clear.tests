// The owner's cases of a string that feels fine, and still has a test to pass.
import test_tabs { BrowserTab, css }
import ./steps {
  feels_fine, hangs_true, lamp, left_high, mended, owe_the_nod, press_each, prompt, start, tally,
  warning,
}

with test_tabs

const after_a_repair: [Str] = [
  lamp(:left_knee_snapped), mended(:left_knee_snapped), left_high, hangs_true, left_high,
  lamp(:back_snapped), feels_fine,
]

fn expect_the_nod_and_its_reason(tab: BrowserTab) {
  expect tally(tab) == "0 of 14 in play"
  expect prompt(tab)
    == ["Test 4 · Nod", "Tip the nose of the control down.", "Does he nod?", steps.owed_reason]
  expect tab.texts(css("figcaption")) == ["A sound king does this."]
}

test "1: a back string that feels fine has to pass the nod before the all clear" {
  tab = start(owe_the_nod)
  expect_the_nod_and_its_reason(tab)
  press_each(tab, ["He nods"])
  expect prompt(tab)[0] == "All clear"
}

test "2: if he fails the nod, taking back the feel finds the back string" {
  tab = start(owe_the_nod)
  press_each(tab, ["He sinks, with no nod"])
  expect prompt(tab)[1] == "No single fault fits"
  press_each(tab, ["Take back back string, restores 2"])
  expect tab.texts(css("summary")) == ["Back string slack", "Back string snapped"]
}

test "3: if the nod is unclear, he's not ready until it's retried" {
  tab = start(owe_the_nod)
  press_each(tab, ["I can't tell"])
  expect prompt(tab) == [
    "Not ready yet",
    "He still has a test to pass",
    "Even a string that feels fine has to pass a test. Retry one where you couldn't tell.",
  ]
  expect tab.texts(css(".retries button")) == ["Retry nod"]
  press_each(tab, ["Retry nod", "He nods"])
  expect prompt(tab)[0] == "All clear"
}

test "4: after a repair, the nod is asked with the same reason" {
  tab = start(after_a_repair)
  expect_the_nod_and_its_reason(tab)
  press_each(tab, ["He nods"])
  expect prompt(tab)[0] == "Ready to go on"
}

test "Not ready yet outlasts M and a reload, and without the feel it's a tie" {
  tab = start(owe_the_nod)
  press_each(tab, ["I can't tell"])
  steps.press_keys(tab, ["m"])
  tab.reload()
  expect prompt(tab)[0] == "Not ready yet" and steps.tonight(tab) == []

  press_each(tab, [steps.take_back_feel(:back)])
  expect tab.texts(css("summary")) == ["Back string slack", "Back string snapped"]
  expect tab.is_visible(warning)
  expect tab.texts(css(".retries button")) == ["Retry nod"]
}
