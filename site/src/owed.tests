// A string that feels fine still has a test to pass, before "All clear" or "Ready to go on".
import test_tabs { BrowserTab, css }
import ./steps {
  cannot_tell, feels_fine, hangs_true, lamp, left_high, mended, owe_the_nod, owed_reason,
  press_each, press_keys, prompt, restring_the_knee, start, take_back_feel, tally, tonight, warning,
}

with test_tabs

fn expect_the_nod_and_its_reason(tab: BrowserTab) {
  expect tally(tab) == "0 of 14 in play"
  expect prompt(tab)
    == ["Test 4 · Nod", "Tip the nose of the control down.", "Does he nod?", owed_reason]
  expect tab.texts(css("figcaption")) == ["A sound king does this."]
}

test "a back string that feels fine has to pass the nod before the all clear" {
  tab = start(owe_the_nod)
  expect_the_nod_and_its_reason(tab)
  press_each(tab, ["He nods"])
  expect prompt(tab)[0] == "All clear"
}

test "if he fails the nod, taking back the feel finds the back string" {
  tab = start(owe_the_nod)
  press_each(tab, ["He sinks, with no nod"])
  expect prompt(tab)[1] == "No single fault fits"
  press_each(tab, ["Take back back string, restores 2"])
  expect tab.texts(css("summary")) == ["Back string slack", "Back string snapped"]
}

test "if the nod is unclear, he's not ready until it's retried" {
  tab = start(owe_the_nod)
  press_each(tab, ["I can't tell"])
  expect prompt(tab) == [
    "Not ready yet",
    "He still has a test to pass",
    "Even a string that feels fine has to pass a test. Retry one where you couldn't tell.",
  ]
  expect tab.texts(css(".retries button")) == ["Retry nod"]
  press_each(tab, ["Retry nod", "He nods"])
  expect prompt(tab)[0] == "All clear"
}

test "Not ready yet outlasts M and a reload, and without the feel it's a tie" {
  tab = start(owe_the_nod)
  press_each(tab, ["I can't tell"])
  press_keys(tab, ["m"])
  tab.reload()
  expect prompt(tab)[0] == "Not ready yet" and tonight(tab) == []

  press_each(tab, [take_back_feel(:back)])
  expect tab.texts(css("summary")) == ["Back string slack", "Back string snapped"]
  expect tab.is_visible(warning)
  expect tab.texts(css(".retries button")) == ["Retry nod"]
}

test "with no repair, a feel doesn't stand in for an unclear test" {
  tab = start([hangs_true, cannot_tell, left_high, left_high, lamp(:back_slack), feels_fine])
  expect prompt(tab)[0] == "Not ready yet" and tab.texts(css(".retries button")) == ["Retry nod"]
}

const after_a_repair: [Str] = [
  lamp(:left_knee_snapped), mended(:left_knee_snapped), left_high, hangs_true, left_high,
  lamp(:back_snapped), feels_fine,
]

test "after a repair, the nod is asked with the same reason" {
  tab = start(after_a_repair)
  expect_the_nod_and_its_reason(tab)
  press_each(tab, ["He nods"])
  expect prompt(tab)[0] == "Ready to go on"
}

test "after a repair, a string that feels fine is still tested before he's ready" {
  tab = start(restring_the_knee)
  press_each(tab, [left_high, lamp(:back_slack), feels_fine, hangs_true, left_high])
  expect tally(tab) == "0 of 14 in play" and prompt(tab)[0] == "Test 4 · Nod"

  (seen, legend) = each(
    ("He nods", "Ready to go on"),
    ("He sinks, with no nod", "No match"),
    (cannot_tell, "Not ready yet"),
  )
  press_each(tab, [seen])
  expect prompt(tab)[0] == legend
}

test "a feel doesn't stand in for an unclear check, which is offered again" {
  tab = start([
    lamp(:back_slack),
    mended(:back_slack),
    cannot_tell,
    hangs_true,
    left_high,
    left_high,
  ])
  press_each(tab, [lamp(:back_slack), feels_fine])
  expect prompt(tab)[..2] == ["Not ready yet", "He still has a test to pass"]
  expect tonight(tab) == ["Back string slack: Not checked"]
  expect tab.texts(css(".retries button")) == ["Retry nod"] and tab.count(css(".repair")) == 0

  press_each(tab, ["Retry nod", "He nods"])
  expect prompt(tab)[0] == "Ready to go on" and tonight(tab) == ["Back string slack: Passed"]
}
