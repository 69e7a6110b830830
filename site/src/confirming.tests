// The warning that nothing has looked wrong, and the tests that settle it.
import json
import test_tabs { css, open_tab }
import ./rig { Fault }
import ./steps {
  all_looks_well, hangs_true, lamp, left_high, lit_lamps, load, mended, open_still, press_each,
  prompt, recorded, start, warning,
}
import ./verdict
import ./walks { subsets, walk }

with test_tabs

test "a fault that's found by elimination can be confirmed" {
  tab = open_tab("/")
  press_each(tab, all_looks_well)
  expect prompt(tab)[1] == "Hand strings crossed"
  expect tab.texts(css(".confirmation p"))
    == ["Rock the hand bar, raising the end on his left. Which hand lifts?"]
  expect tab.is_visible("If that shows the fault:")

  press_each(tab, ["His right, all the way"])
  expect prompt(tab)[1] == "Hand strings crossed"
  expect tab.count(css(".confirmation")) == 0 and not tab.is_visible("If that shows the fault:")
  expect tab.texts(css("figcaption")) == ["The ring marks what to mend."]
}

test "with no repair, a sound king gets the warning and then the plain all clear" {
  tab = start([hangs_true, "He nods", left_high])
  expect prompt(tab)[1] == "Hand strings crossed" and tab.is_visible(warning)
  press_each(tab, [left_high])
  expect prompt(tab)[0] == "All clear" and not tab.is_visible("Ready to go on")
}

test "a test and a confirming test both say whose left, whichever side he's seen from" {
  tab = open_tab("/")
  if each(false, true) { tab.click("From behind") }
  press_each(tab, ["Nothing, he hangs true", "He nods"])
  expect prompt(tab)[1] == "Rock the leg bar, raising the end on his left."

  press_each(tab, ["His left, all the way"])
  expect tab.texts(css(".confirmation p"))
    == ["Rock the hand bar, raising the end on his left. Which hand lifts?"]
}

test "not being able to confirm a fault keeps the warning, and offers the tests again" {
  tab = open_tab("/")
  press_each(tab, all_looks_well)
  press_each(tab, ["I can't tell"])
  expect tab.is_visible(warning) and tab.count(css(".retries")) == 0
  expect tab.texts(css(".confirmation p"))
    == ["Rock the hand bar, raising the end on his right. Which hand lifts?"]

  press_each(tab, ["I can't tell"])
  expect prompt(tab)[1] == "Hand strings crossed" and tab.is_visible(warning)
  expect tab.texts(css(".retries button")) == ["Retry left wave", "Retry right wave"]

  (seen, heading) = each(
    ("His right, all the way", "His strings seem sound"),
    ("His left, all the way", "Hand strings crossed"),
  )
  press_each(tab, ["Retry right wave", seen])
  expect prompt(tab)[1] == heading and not tab.is_visible(warning)
  expect tab.count(css(".retries")) == 0
}

test "a tie that has never shown itself has the warning too" {
  tab = open_tab("/")
  press_each(tab, ["Nothing, he hangs true", "I can't tell"])
  press_each(tab, ["His left, all the way", "His left, all the way"])
  expect lit_lamps(tab) == [:back_slack, :back_snapped] and tab.is_visible(warning)
  expect tab.texts(css(".retries button")) == ["Retry nod"]

  press_each(tab, ["Retry nod"])
  expect tab.texts(css(".confirmation p")) == ["Tip the nose of the control down. Does he nod?"]
  press_each(tab, ["He nods"])
  expect prompt(tab)[1] == "His strings seem sound"
}

test "after a repair, a confirming test is an ordinary one, and leads to Ready to go on" {
  tab = open_tab("/")
  press_each(tab, [lamp(:back_slack), mended(:back_slack), "He nods"])
  press_each(tab, ["Nothing, he hangs true", "His left, all the way"])
  expect lit_lamps(tab) == [:hands_crossed]
  expect prompt(tab) == [
    "Test 4 · Left wave",
    "Rock the hand bar, raising the end on his left.",
    "Which hand lifts?",
  ]
  expect not tab.is_visible(warning) and tab.count(css(".repair, .flaw")) == 0

  // No verdict names the one suspect, so M has nothing to record.
  tab.press("m")
  (seen, legend) = each(
    ("His left, all the way", "Ready to go on"),
    ("His right, all the way", "Fault found"),
    ("Neither one", "No match"),
  )
  press_each(tab, [seen])
  expect prompt(tab)[0] == legend and recorded(tab) == [:back_slack]
}

test "on a phone, the warning on the back string's tie is in sight" {
  tab = open_tab("/")
  tab.resize(390, 700)
  press_each(tab, ["Nothing, he hangs true", "I can't tell"])
  press_each(tab, ["His left, all the way", "His left, all the way"])
  box = tab.bounding_box(css("h3", text: warning))
  expect 0.0 <= box.y and box.y + box.height <= 700.0
}

// One way to reach each verdict on a sound king that names a fault, whichever tests are unclear.
fn false_alarms() -> List<Inquiry> {
  var found = Map<(List<Fault>, Test?), Inquiry>()
  for unclear in subsets(Test.all) {
    var inquiry = Inquiry()
    for passed in walk(edit inquiry, none, unclear) {
      if verdict.stage_of(passed) is :found(_) | :tied(_) {
        found[(passed.suspects(), verdict.open_test(passed))] = passed
      }
    }
  }

  found.values()
}

test "nobody is told how to mend a sound king before they've seen or heard the warning" {
  set_time_limit(120s)
  tab = open_still(320, 480)
  for inquiry in false_alarms() {
    load(tab, json.encode(inquiry))
    box = tab.bounding_box(css("h3", text: warning))
    expect 0.0 <= box.y and box.y + box.height <= 480.0
    expect box.y < tab.bounding_box(css(".desk > .repair, .tie")).y
    expect tab.has_text(css("figcaption"), "Lit strings are still suspect.")

    announced = tab.texts(css(".desk [aria-live]")).join(" ")
    expect announced.contains(warning)
    if verdict.open_test(inquiry) is some(test) { expect announced.contains(key.instruction(test)) }
  }
}
