import test_tabs { BrowserTab, css, open_tab, wait }
import ./key
import ./rig { Fault }
import ./session
import ./steps {
  lamp, lit_lamps, load, mended, open_still, press_each, prompt, restring_the_knee, tally,
}

with test_tabs

test "it opens at the first test, with every lamp lit" {
  tab = open_tab("/")
  expect prompt(tab)
    == ["Test 1 · Level hang", "Hold the control level and still.", "What hangs wrong?"]
  expect lit_lamps(tab) == Fault.all
  expect tally(tab) == "14 of 14 in play"
}

test "an answer puts out the lamps that don't fit it, and brings the next test" {
  tab = open_tab("/")
  press_each(tab, ["One foot drags"])
  expect lit_lamps(tab)
    == [:left_knee_slack, :left_knee_snapped, :right_knee_slack, :right_knee_snapped]
  expect tally(tab) == "4 of 14 in play"
  expect prompt(tab)
    == ["Test 2 · Left step", "Rock the leg bar, raising the end on his left.", "Which knee lifts?"]
  expect tab.texts(css(".answer > span"))
    == ["His left, all the way", "His left, only a little", "His right, all the way", "Neither one"]
}

test "not being able to tell puts out no lamp, and brings another test" {
  tab = open_tab("/")
  press_each(tab, ["I can't tell"])
  expect lit_lamps(tab) == Fault.all
  expect prompt(tab)[0] == "Test 2 · Both knees"
}

test "a double tap answers only one test" {
  tab = open_tab("/")
  tab.click("I can't tell")
  tab.click("I can't tell")
  expect prompt(tab)[0] == "Test 2 · Both knees"
}

test "the answers outlast a reload, but a new tab starts afresh" {
  tab = open_tab("/")
  press_each(tab, ["One foot drags", "I can't tell"])
  tab.reload()
  expect tally(tab) == "4 of 14 in play" and prompt(tab)[0] == "Test 3 · Right step"
  expect tally(open_tab("/")) == "14 of 14 in play"
}

test "saved answers that can't be trusted are dropped" {
  tab = open_tab("/")
  load(tab, `{"answers":[{"test":"hang","seen":"hand_low"}]}`)
  expect tally(tab) == "4 of 14 in play"

  answered_twice = `{"answers":[{"test":"hang","seen":"hand_low"},{"test":"hang","seen":null}]}`
  not_on_offer = `{"answers":[{"test":"hang","seen":"nods"}]}`
  load(tab, each("nonsense", answered_twice, not_on_offer))
  expect tally(tab) == "14 of 14 in play" and tab.count(css(".said")) == 0
}

test "answers and repairs that were saved before there were feels still open" {
  saved = """
    \{"answers":[\{"test":"right_step","seen":"right_high"}],
    "repairs":[\{"fault":"right_knee_snapped","put_aside":[\{"test":"hang","seen":"foot_drags"},
    \{"test":"left_step"},\{"test":"right_step","seen":"neither"}]}]}
    """
  tab = open_tab("/")
  load(tab, saved)
  expect tab.texts(css(".said")) == ["Right step: His right, all the way"]
  expect steps.tonight(tab) == ["Right knee string snapped: Passed"]

  steps.press_keys(tab, ["backspace", "backspace"])
  expect tab.texts(css(".said"))
    == ["Level hang: One foot drags", "Left step: Couldn't tell", "Right step: Neither one"]
}

test "the key still works when the browser won't save anything" {
  tab = open_tab("/")
  tab.set_storage_full(true)
  press_each(tab, ["One foot drags", "Neither one"])
  expect prompt(tab)[1] == "Left knee string snapped"
}

test "a screen reader hears every word that's on a button with a label of its own" {
  tab = open_tab("/")
  press_each(tab, ["One foot drags", "Neither one"])
  tab.click("Left knee string snapped: in play")
  faces = tab.texts(css("button[aria-label]"))
  expect faces.has("Take back restores 3") and faces.has("snapped")
  for face in faces {
    for word in face.words() {
      expect tab.texts(css("button[aria-label]:not([aria-label*=\"{word}\"])", text: face)) == []
    }
  }
}

test "on a phone, the drawing is beside the question and every answer is in reach" {
  tab = open_tab("/")
  tab.resize(each(320, 390), 700)
  press_each(tab, ["One foot drags"])
  expect not tab.overflows_horizontally(css("html"))
  expect not tab.bounding_box(css("figure")).overlaps(tab.bounding_box(css(".prompt")))
  last = tab.bounding_box("I can't tell")
  expect last.y + last.height <= 700.0
  expect tab.count(css(".pips .lit")) == 4 and tab.is_visible(css(".pips"))
}

test "on a phone, starting over from far down the page brings the question into view" {
  tab = open_tab("/")
  tab.resize(390, 600)
  press_each(tab, ["Nothing, he hangs true", "He sinks, with no nod", "Start over"])
  expect tab.bounding_box(css(".prompt")).y >= 0.0
}

// How many of a target's elements are wholly inside a window of this size.
fn count_on_screen(tab: BrowserTab, target: Str, width: Int, height: Int) -> Int {
  tab.bounding_boxes(target).count(
    box => 0.0 <= box.x <= F64(width) - box.width and 0.0 <= box.y <= F64(height) - box.height
  )
}

// A line of 11 px type, which is about the smallest elsewhere on the panel, is this tall.
const readable_height = 13.0

test "on a phone on its side, the left step fits, and I can read which side is his left" {
  tab = open_tab("/")
  tab.resize(800, 390)
  press_each(tab, ["One foot drags"])
  expect count_on_screen(tab, css("h1, .prompt h2, .answer, .unsure"), 800, 390) == 7
  expect tab.bounding_box(css(".side", text: "his left")).height >= readable_height
}

fn expect_test_to_fit(tab: BrowserTab, width: Int, height: Int) {
  parts = css("h1, .prompt, .answer, .unsure, figure .side")
  expect count_on_screen(tab, parts, width, height) == tab.count(css(".answer")) + 5
  expect not tab.bounding_box(css("figure")).overlaps(tab.bounding_box(css(".prompt")))
  if width > height {
    expect tab.bounding_boxes(css("figure .side")).all(box => box.height >= readable_height)
  }
}

test "on any phone on its side, each test fits without scrolling, beside readable sides" {
  set_time_limit(120s)
  (width, height) = each((800, 390), (667, 375), (740, 360), (932, 430))
  tab = open_still(width, height)

  // Someone who can never tell is asked every test.
  for _ in key.Test.all {
    expect_test_to_fit(tab, width, height)
    press_each(tab, ["I can't tell"])
  }
}

test "on a phone held either way, recording a repair from far down the page shows all of its check" {
  set_time_limit(120s)
  (width, height) = each((320, 700), (390, 700), (800, 390), (667, 375), (740, 360), (932, 430))
  tab = open_still(width, height)
  press_each(tab, restring_the_knee)
  expect_test_to_fit(tab, width, height)

  // These have all six checks among them, and the first has the one that's open already.
  for fault in [
    Fault.knees_crossed,
    :right_knee_slack,
    :left_hand_slack,
    :right_hand_slack,
    :head_slack,
    :back_slack,
  ] {
    press_each(tab, [lamp(fault), mended(fault)])
    expect prompt(tab)[0] == "Before he goes back on"
    expect_test_to_fit(tab, width, height)
  }
}

test "on a phone held either way, a felt string's test fits with its reason" {
  set_time_limit(120s)
  (width, height) = each((320, 700), (390, 700), (800, 390), (667, 375), (740, 360), (932, 430))
  tab = open_still(width, height)
  for string in rig.String.all {
    card = Fault.all.first_where(fault => fault.strings == [string]) else panic("it can go slack")
    press_each(tab, [lamp(card), steps.feels_fine])
  }

  // These clear the crossed pairs. The other seven tests are then owed.
  press_each(tab, ["His left, all the way", "His left, all the way"])
  while tab.is_visible("I can't tell") {
    expect tally(tab) == "0 of 14 in play" and prompt(tab).has(steps.owed_reason)
    expect_test_to_fit(tab, width, height)
    press_each(tab, ["I can't tell"])
  }

  expect prompt(tab)[0] == "Not ready yet"
}

test "after any fumbling in the dark, the lamps agree with the answers that are listed" {
  set_time_limit(120s)
  tab = open_tab("/")
  tab.set_frame_rate(4)
  for _ in 0..30 {
    tab.run_random_steps(5)
    wait(session.settle_time)
    tab.press("escape")
    listed = tab.texts(css(".said"))
    expect lit_lamps(tab) == Fault.all.filter(fault => listed.all(line => could_say(fault, line)))
  }
}

fn could_say(fault: Fault, line: Str) -> Bool {
  if line.strip_suffix(": Feels fine") is some(string) {
    return not fault.title.starts_with(string)
  }

  line.ends_with("Couldn't tell")
    or key.Test.all.any(test => line == "{test.title}: {key.sign_of(test, fault).label}")
}
