// The owner's cases of crossing off a string. The seventh is slow/light_leaks.sh.
import test_tabs { BrowserTab, css }
import ./rig { Fault }
import ./steps {
  cannot_tell, feels_fine, hangs_true, lamp, left_high, lit_lamps, mended, press_each, press_keys,
  prompt, restring_the_knee, start, take_back_feel, tally,
}

with test_tabs

fn restores(tab: BrowserTab) -> List<Text> { tab.texts(css(".said + button small")) }

test "1: the key carries on from the faults that a feel leaves" {
  tab = start([lamp(each(Fault.left_knee_slack, Fault.left_knee_snapped)), feels_fine])
  expect tally(tab) == "12 of 14 in play" and lit_lamps(tab).has(:knees_crossed)
  expect prompt(tab)[0] == "Test 1 · Level hang"
  press_each(tab, ["One foot drags"])
  expect prompt(tab)[0] == "Test 2 · Right step"
  press_each(tab, ["Neither one"])
  expect prompt(tab)[1] == "Right knee string snapped"
}

test "2: a feel narrows a tie and its retries, outlasts a reload, and goes with Backspace" {
  tab = start(["One foot drags", cannot_tell, cannot_tell, cannot_tell])
  expect tab.count(css("summary")) == 4 and tab.count(css(".retries button")) == 3
  tie_of_four = (tab.screen(), tab.stored(:session, "inquiry"))

  press_each(tab, [lamp(:left_knee_snapped), feels_fine])
  expect tab.texts(css("summary")) == ["Right knee string slack", "Right knee string snapped"]
  expect tab.texts(css(".retries button")) == ["Retry right step"]
  expect tab.name_of(take_back_feel(:left_knee)) == "Take back left knee string, restores 2"

  tie_of_two = tab.screen()
  tab.reload()
  expect tab.screen() == tie_of_two
  press_keys(tab, ["backspace"])
  expect (tab.screen(), tab.stored(:session, "inquiry")) == tie_of_four
}

test "3: a feel and a test can clear the same faults" {
  tab = start([lamp(:head_snapped), feels_fine, hangs_true])
  expect tally(tab) == "4 of 14 in play" and restores(tab) == ["restores none", "restores 8"]

  press_each(tab, [lamp(:head_slack)])
  expect tab.texts(css(".standing")) == ["Cleared by feel, level hang"]
  expect not tab.is_visible(feels_fine)

  press_each(tab, ["Close", take_back_feel(:head)])
  expect tally(tab) == "4 of 14 in play" and restores(tab) == ["restores 10"]

  press_each(tab, [lamp(:head_slack)])
  expect not tab.is_visible(feels_fine)
}

test "4: a cleared fault's card has the button while the string's other fault is in play" {
  tab = start(["One foot drags", "Neither one", "Left knee string slack: cleared", feels_fine])
  expect prompt(tab)[1] == "No single fault fits"
  press_each(tab, ["Take back left knee string, restores 1"])
  expect prompt(tab)[1] == "Left knee string snapped"
}

test "5: a crossed pair has no button, and a feel can change the open test" {
  tab = start([hangs_true])
  for pair in [Fault.hands_crossed, Fault.knees_crossed] {
    press_each(tab, [lamp(pair)])
    expect not tab.is_visible(feels_fine)
    press_each(tab, ["Close"])
  }

  expect prompt(tab)[0] == "Test 2 · Nod"
  press_each(tab, [lamp(:back_slack), feels_fine])
  expect tally(tab) == "2 of 14 in play" and prompt(tab)[0] == "Test 2 · Left step"
  press_each(tab, ["His right, all the way"])
  expect prompt(tab)[1] == "Knee strings crossed"
}

test "6: a repair puts a feel aside, and a feel after it leaves the check open" {
  tab = start([lamp(:left_knee_slack), feels_fine, "One foot drags", "Neither one"])
  press_keys(tab, ["m"])
  expect tally(tab) == "14 of 14 in play" and tab.count(css(".said")) == 0

  press_each(tab, [lamp(:head_slack), feels_fine])
  expect tally(tab) == "12 of 14 in play" and tab.count(steps.take_back_repair()) == 0
  expect prompt(tab)[..2]
    == ["Before he goes back on", "Rock the leg bar, raising the end on his right."]

  press_keys(tab, ["backspace", "backspace"])
  expect tab.texts(css(".said"))
    == ["Left knee string: Feels fine", "Level hang: One foot drags", "Right step: Neither one"]
  expect prompt(tab)[1] == "Right knee string snapped"
}

// The rest aren't the owner's. They're about a feel that helps to put out every lamp.

test "with no repair, a feel doesn't stand in for an unclear test" {
  tab = start([hangs_true, cannot_tell, left_high, left_high, lamp(:back_slack), feels_fine])
  expect prompt(tab)[0] == "Not ready yet" and tab.texts(css(".retries button")) == ["Retry nod"]
}

test "after a repair, a string that feels fine is still tested before he's ready" {
  tab = start(restring_the_knee)
  press_each(tab, [left_high, lamp(:back_slack), feels_fine, hangs_true, left_high])
  expect tally(tab) == "0 of 14 in play" and prompt(tab)[0] == "Test 4 · Nod"

  (seen, legend) = each(
    ("He nods", "Ready to go on"),
    ("He sinks, with no nod", "No match"),
    (cannot_tell, "Not ready yet"),
  )
  press_each(tab, [seen])
  expect prompt(tab)[0] == legend
}

test "a feel doesn't stand in for an unclear check, which is offered again" {
  tab = start([
    lamp(:back_slack),
    mended(:back_slack),
    cannot_tell,
    hangs_true,
    left_high,
    left_high,
  ])
  press_each(tab, [lamp(:back_slack), feels_fine])
  expect prompt(tab)[..2] == ["Not ready yet", "He still has a test to pass"]
  expect steps.tonight(tab) == ["Back string slack: Not checked"]
  expect tab.texts(css(".retries button")) == ["Retry nod"] and tab.count(css(".repair")) == 0

  press_each(tab, ["Retry nod", "He nods"])
  expect prompt(tab)[0] == "Ready to go on" and steps.tonight(tab) == ["Back string slack: Passed"]
}
