// The key fits on a phone, held either way. These read the layout, so they run in Chromium.
import test_tabs { BrowserTab, css, open_tab }
import ./key
import ./rig { Fault }
import ./steps {
  check_legend, feels_fine, lamp, mended, open_still, owed_reason, press_each, prompt,
  restring_the_knee, tally,
}

with test_tabs

test "on a phone, the drawing is beside the question and every answer is in reach" {
  tab = open_tab("/")
  tab.resize(each(320, 390), 700)
  press_each(tab, ["One foot drags"])
  expect not tab.overflows_horizontally(css("html"))
  expect not tab.bounding_box(css("figure")).overlaps(tab.bounding_box(css(".prompt")))
  last = tab.bounding_box("I can't tell")
  expect last.y + last.height <= 700.0
  expect tab.count(css(".pips .lit")) == 4 and tab.is_visible(css(".pips"))
}

test "on a phone, starting over from far down the page brings the question into view" {
  tab = open_tab("/")
  tab.resize(390, 600)
  press_each(tab, ["Nothing, he hangs true", "He sinks, with no nod", "Start over"])
  expect tab.bounding_box(css(".prompt")).y >= 0.0
}

// How many of a target's elements are wholly inside a window of this size.
fn count_on_screen(tab: BrowserTab, target: Str, width: Int, height: Int) -> Int {
  tab.bounding_boxes(target).count(
    box => 0.0 <= box.x <= F64(width) - box.width and 0.0 <= box.y <= F64(height) - box.height
  )
}

// A line of 11 px type, which is about the smallest elsewhere on the panel, is this tall.
const readable_height = 13.0

test "on a phone on its side, the left step fits, and I can read which side is his left" {
  tab = open_tab("/")
  tab.resize(800, 390)
  press_each(tab, ["One foot drags"])
  expect count_on_screen(tab, css("h1, .prompt h2, .answer, .unsure"), 800, 390) == 7
  expect tab.bounding_box(css(".side", text: "his left")).height >= readable_height
}

fn expect_test_to_fit(tab: BrowserTab, width: Int, height: Int) {
  parts = css("h1, .prompt, .answer, .unsure, figure .side")
  expect count_on_screen(tab, parts, width, height) == tab.count(css(".answer")) + 5
  expect not tab.bounding_box(css("figure")).overlaps(tab.bounding_box(css(".prompt")))
  if width > height {
    expect tab.bounding_boxes(css("figure .side")).all(box => box.height >= readable_height)
  }
}

test "on any phone on its side, each test fits without scrolling, beside readable sides" {
  set_time_limit(120s)
  (width, height) = each((800, 390), (667, 375), (740, 360), (932, 430))
  tab = open_still(width, height)

  // Someone who can never tell is asked every test.
  for _ in key.Test.all {
    expect_test_to_fit(tab, width, height)
    press_each(tab, ["I can't tell"])
  }
}

test "on a phone held either way, recording a repair from far down the page shows all of its check" {
  set_time_limit(120s)
  (width, height) = each((320, 700), (390, 700), (800, 390), (667, 375), (740, 360), (932, 430))
  tab = open_still(width, height)
  press_each(tab, restring_the_knee)
  expect_test_to_fit(tab, width, height)

  // These have all six checks among them, and the first has the one that's open already.
  for fault in [
    Fault.knees_crossed,
    :right_knee_slack,
    :left_hand_slack,
    :right_hand_slack,
    :head_slack,
    :back_slack,
  ] {
    press_each(tab, [lamp(fault), mended(fault)])
    expect prompt(tab)[0] == check_legend
    expect_test_to_fit(tab, width, height)
  }
}

test "on a phone held either way, a felt string's test fits with its reason" {
  set_time_limit(120s)
  (width, height) = each((320, 700), (390, 700), (800, 390), (667, 375), (740, 360), (932, 430))
  tab = open_still(width, height)
  for string in rig.String.all {
    card = Fault.all.first_where(fault => fault.strings == [string]) else panic("it can go slack")
    press_each(tab, [lamp(card), feels_fine])
  }

  // These clear the crossed pairs. The other seven tests are then owed.
  press_each(tab, ["His left, all the way", "His left, all the way"])
  while tab.is_visible("I can't tell") {
    expect tally(tab) == "0 of 14 in play" and prompt(tab).has(owed_reason)
    expect_test_to_fit(tab, width, height)
    press_each(tab, ["I can't tell"])
  }

  expect prompt(tab)[0] == "Not ready yet"
}
