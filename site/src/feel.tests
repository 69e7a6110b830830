// Crossing off a string that feels fine. fault_card.tests has the button, and owed.tests has the
// tests that a felt string still has to pass.
import test_tabs { BrowserTab, css, open_tab }
import ./rig { Fault }
import ./steps {
  cannot_tell, check_legend, feels_fine, hangs_true, lamp, lit_lamps, load, press_each, press_keys,
  prompt, start, take_back_feel, take_back_repair, tally,
}

with test_tabs

fn restores(tab: BrowserTab) -> List<Text> { tab.texts(css(".said + button small")) }

test "the key carries on from the faults that a feel leaves" {
  tab = start([lamp(each(Fault.left_knee_slack, Fault.left_knee_snapped)), feels_fine])
  expect tally(tab) == "12 of 14 in play" and lit_lamps(tab).has(:knees_crossed)
  expect prompt(tab)[0] == "Test 1 · Level hang"
  press_each(tab, ["One foot drags"])
  expect prompt(tab)[0] == "Test 2 · Right step"
  press_each(tab, ["Neither one"])
  expect prompt(tab)[1] == "Right knee string snapped"
}

test "a feel is listed in its turn, isn't counted as a test, and can be taken back" {
  answers = `[{"felt_fine":"right_hand"},{"observed":{"test":"hang"}},{"felt_fine":"back"}]`
  tab = open_tab("/")
  load(tab, "\{\"stet_version\":2,\"answers\":{answers}}")
  expect tab.texts(css(".said"))
    == ["Right hand string: Feels fine", "Level hang: Couldn't tell", "Back string: Feels fine"]
  expect tally(tab) == "10 of 14 in play" and prompt(tab)[0].starts_with("Test 2 ")

  press_each(tab, ["Take back right hand string, restores 2"])
  expect tab.texts(css(".said")) == ["Level hang: Couldn't tell", "Back string: Feels fine"]
}

test "a feel narrows a tie and its retries, outlasts a reload, and goes with Backspace" {
  tab = start(["One foot drags", cannot_tell, cannot_tell, cannot_tell])
  expect tab.count(css("summary")) == 4 and tab.count(css(".retries button")) == 3
  tie_of_four = (tab.screen(), tab.stored(:session, "inquiry"))

  press_each(tab, [lamp(:left_knee_snapped), feels_fine])
  expect tab.texts(css("summary")) == ["Right knee string slack", "Right knee string snapped"]
  expect tab.texts(css(".retries button")) == ["Retry right step"]
  expect tab.name_of(take_back_feel(:left_knee)) == "Take back left knee string, restores 2"

  tie_of_two = tab.screen()
  tab.reload()
  expect tab.screen() == tie_of_two
  press_keys(tab, ["backspace"])
  expect (tab.screen(), tab.stored(:session, "inquiry")) == tie_of_four
}

test "a feel and a test can clear the same faults" {
  tab = start([lamp(:head_snapped), feels_fine, hangs_true])
  expect tally(tab) == "4 of 14 in play" and restores(tab) == ["restores none", "restores 8"]

  press_each(tab, [lamp(:head_slack)])
  expect tab.texts(css(".standing")) == ["Cleared by feel, level hang"]
  expect not tab.is_visible(feels_fine)

  press_each(tab, ["Close", take_back_feel(:head)])
  expect tally(tab) == "4 of 14 in play" and restores(tab) == ["restores 10"]

  press_each(tab, [lamp(:head_slack)])
  expect not tab.is_visible(feels_fine)
}

test "a cleared fault's card has the button while the string's other fault is in play" {
  tab = start(["One foot drags", "Neither one", "Left knee string slack: cleared", feels_fine])
  expect prompt(tab)[1] == "No single fault fits"
  press_each(tab, ["Take back left knee string, restores 1"])
  expect prompt(tab)[1] == "Left knee string snapped"
}

test "taking back a wrong feel gets out of a dead end" {
  tab = open_tab("/")
  for card in [Fault.left_knee_slack, :right_knee_slack] {
    press_each(tab, [lamp(card), feels_fine])
  }

  press_each(tab, ["One foot drags"])
  expect prompt(tab)[1] == "No single fault fits"
  expect tab.texts(css(".said + button small")) == ["restores 2", "restores 2", "restores 10"]

  press_each(tab, [take_back_feel(:right_knee)])
  expect tally(tab) == "2 of 14 in play" and prompt(tab)[0] == "Test 2 · Right step"
}

test "a crossed pair has no button, and a feel can change the open test" {
  tab = start([hangs_true])
  for pair in [Fault.hands_crossed, Fault.knees_crossed] {
    press_each(tab, [lamp(pair)])
    expect not tab.is_visible(feels_fine)
    press_each(tab, ["Close"])
  }

  expect prompt(tab)[0] == "Test 2 · Nod"
  press_each(tab, [lamp(:back_slack), feels_fine])
  expect tally(tab) == "2 of 14 in play" and prompt(tab)[0] == "Test 2 · Left step"
  press_each(tab, ["His right, all the way"])
  expect prompt(tab)[1] == "Knee strings crossed"
}

test "a repair puts a feel aside, and a feel after it leaves the check open" {
  tab = start([lamp(:left_knee_slack), feels_fine, "One foot drags", "Neither one"])
  press_keys(tab, ["m"])
  expect tally(tab) == "14 of 14 in play" and tab.count(css(".said")) == 0

  press_each(tab, [lamp(:head_slack), feels_fine])
  expect tally(tab) == "12 of 14 in play" and tab.count(take_back_repair()) == 0
  expect prompt(tab)[..2] == [check_legend, "Rock the leg bar, raising the end on his right."]

  press_keys(tab, ["backspace", "backspace"])
  expect tab.texts(css(".said"))
    == ["Left knee string: Feels fine", "Level hang: One foot drags", "Right step: Neither one"]
  expect prompt(tab)[1] == "Right knee string snapped"
}
