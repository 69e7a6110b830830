import json
import test_tabs { css, open_tab }
import ./inquiry { Inquiry }
import ./request
import ./rig
import ./steps {
  all_looks_well, cannot_tell, hangs_true, left_high, lit_lamps, load, mended, open_still,
  press_each, prompt, start, warning,
}
import ./walks { subsets, walk }

with test_tabs

test "the dragging left foot is traced, and gets its repair note" {
  tab = open_tab("/")
  press_each(tab, ["One foot drags", "His left, only a little"])
  expect steps.prompt(tab)[..2] == ["Fault found", "Left knee string slack"]
  expect tab.texts(css(".repair li")) == [
    "Loosen the knot at the end of the leg bar on his left.",
    "With the control level, draw the thread through until his left foot stands flat.",
    "Tie it off with two half hitches.",
  ]
  expect lit_lamps(tab) == [:left_knee_slack]
  expect tab.count(css(".answer")) == 0
}

// A crossed pair whose right string has snapped gives these answers too.
test "a string that seems snapped is felt before it's cut, in case it's whole and crossed" {
  tab = open_tab("/")
  press_each(tab, ["One foot drags", "Neither one"])
  expect steps.prompt(tab)[1] == "Left knee string snapped"
  expect tab.texts(css(".repair li p"))[..4] == [
    "Feel up the string from his left knee. If it's whole, cut nothing.",
    "A whole string that runs to the wrong end of the leg bar, not the end on his left, means a crossed pair.",
    "Any other whole string is more likely slack.",
    "If it's broken, cut away both loose ends, so that they can't snag.",
  ]
}

test "a repair is followed by a test of whether it has worked" {
  tab = open_tab("/")
  press_each(tab, ["One hand hangs low", "His left, all the way", "Neither one"])
  expect not tab.is_visible("Before he goes back on") and tab.count(css(".thumbnail")) == 0

  press_each(tab, [mended(:right_hand_snapped)])
  expect steps.prompt(tab) == [
    "Before he goes back on",
    "Rock the hand bar, raising the end on his right.",
    "Which hand lifts?",
  ]
  expect tab.texts(css(".answers button > span")) == [
    "His right, all the way",
    "His right, only a little",
    "His left, all the way",
    "Neither one",
    "I can't tell",
  ]
  expect tab.attribute(css("figure .arrow"), "data-arrow") == "right_hand"

  tab.press("4")
  expect steps.prompt(tab)[..2] == ["Fault found", "Right hand string snapped"]
}

test "two faults that no test separates are both shown, each with its repair" {
  tab = open_tab("/")
  press_each(tab, ["Nothing, he hangs true", "He sinks, with no nod"])
  expect steps.prompt(tab)[1] == "It's one of these two"
  expect steps.prompt(tab)[2].starts_with("No test can separate them.")
  expect tab.texts(css("summary")) == ["Back string slack", "Back string snapped"]
  expect tab.is_visible("Loosen the knot at the tail of the control.")
  expect tab.is_visible("If it's broken, cut away both loose ends, so that they can't snag.")
  expect tab.count(css(".retries button")) == 0
}

test "the back string's two notes lead to the same check" {
  tab = open_tab("/")
  press_each(tab, ["Nothing, he hangs true", "He sinks, with no nod"])
  snapped = tab.texts(css("details:last-child li"))
  expect snapped[0].starts_with("Feel up the string from the eye between his shoulders.")
  expect not snapped.join(" ").contains("cross")

  press_each(tab, [mended(each(Fault.back_slack, Fault.back_snapped))])
  expect steps.prompt(tab)
    == ["Before he goes back on", "Tip the nose of the control down.", "Does he nod?"]
}

test "a check is asked even if its test was unclear before the repair" {
  tab = open_tab("/")
  press_each(tab, ["His head droops", "I can't tell"])
  expect tab.texts(css("summary")) == ["Head string slack", "Head string snapped"]
  expect tab.texts(css(".retries button")) == ["Retry look up"]

  press_each(tab, [mended(each(Fault.head_slack, Fault.head_snapped))])
  expect steps.prompt(tab)[..2] == ["Before he goes back on", "Tip the nose of the control up."]
}

test "in a tie between two strings, the check is for the one that was mended" {
  tab = open_tab("/")
  press_each(tab, ["One foot drags", "I can't tell", "I can't tell", "I can't tell"])
  expect steps.prompt(tab)[1] == "It's one of these four"

  press_each(tab, [css("summary", text: "Right knee string slack"), mended(:right_knee_slack)])
  expect steps.prompt(tab)[..2]
    == ["Before he goes back on", "Rock the leg bar, raising the end on his right."]
}

test "a tie offers a retry of just the unclear tests that would break it" {
  tab = open_tab("/")
  press_each(tab, ["I can't tell", "His left is lower", "I can't tell"])
  expect tab.texts(css("summary")) == ["Left knee string slack", "Left knee string snapped"]
  expect tab.texts(css(".retries button")) == ["Retry left step"]

  press_each(tab, ["Retry left step", "Neither one"])
  expect steps.prompt(tab)[1] == "Left knee string snapped"
}

test "a tie offers a feel as well as a retry, while a feel would narrow it" {
  tab = open_tab("/")
  press_each(tab, ["One foot drags", "I can't tell", "I can't tell", "I can't tell"])
  expect steps.prompt(tab)[1..] == ["It's one of these four", steps.retry_or_feel]

  press_each(tab, [steps.lamp(:left_knee_slack), steps.feels_fine])
  expect tab.texts(css("summary")) == ["Right knee string slack", "Right knee string snapped"]
  expect steps.prompt(tab)[2] == steps.retry_only
}

test "a tie of just the crossed pairs keeps its warning and retries, and offers no feel" {
  tab = open_tab("/")
  press_each(tab, ["Nothing, he hangs true"])
  for _ in 0..5 { press_each(tab, ["I can't tell"]) }
  pairs: List<Text> = ["Hand strings crossed", "Knee strings crossed"]
  expect tab.texts(css("summary"))[..2] == ["Back string slack", "Back string snapped"]
  expect tab.texts(css("summary"))[2..] == pairs and tab.is_visible(warning)
  expect tab.count(css(".retries button")) == 5 and tab.is_visible("Retry nod")
  expect steps.prompt(tab)[2] == steps.retry_or_feel

  press_each(tab, [steps.lamp(:back_slack), steps.feels_fine])
  expect tab.texts(css("summary")) == pairs and tab.is_visible(warning)
  expect tab.count(css(".retries button")) == 4 and not tab.is_visible("Retry nod")
  expect steps.prompt(tab)[2] == steps.retry_only
}

// One way to reach each tie, whatever is wrong with him and whichever tests are unclear.
fn ties() -> List<Inquiry> {
  var found = Map<List<Fault>, Inquiry>()
  for real in Fault.all {
    for unclear in subsets(key.Test.all) {
      var inquiry = Inquiry()
      first = walk(edit inquiry, real, unclear).first_where(it => verdict.stage_of(it) is :tied(_))
      if first is some(tied) { found[tied.suspects()] = tied }
    }
  }

  found.values()
}

test "every tie names just the things that would narrow it" {
  set_time_limit(120s)
  tab = start([])
  for tie in ties() {
    load(tab, json.encode(tie))
    left = rig.String.all.map(string => request.outcome(tie, :feel(string)).suspects().size)
    expect steps.prompt(tab)[2]
      == if left.any(size => 0 < size < tie.suspects().size) {
        steps.retry_or_feel
      } else if tie.suspects() == [:back_slack, :back_snapped] {
        "No test can separate them. Run a finger down the string to feel which it is."
      } else {
        steps.retry_only
      }
  }
}

test "someone who can never tell is left with every fault" {
  tab = open_tab("/")
  for _ in 0..9 { press_each(tab, ["I can't tell"]) }
  expect steps.prompt(tab)[1] == "It's one of these fourteen"
  expect tab.texts(css("summary")) == Fault.all.map(fault => "{fault.title}")
  expect tab.count(css(".retries button")) == 9
}

test "each of the nine tests is asked in its own words, with its own answers" {
  tab = open_tab("/")
  var unasked: List<key.Test> = key.Test.all
  while not unasked.is_empty() {
    lines = steps.prompt(tab)
    test =
      unasked.first_where(it => lines[0].ends_with(it.title)) else panic("{lines[0]} isn't new")
    expect lines[1] == key.instruction(test) and lines[2] == key.question(test)
    expect tab.texts(css(".answer > span")) == test.signs.map(sign => "{sign.label}")
    unasked.retain(other => other != test)
    press_each(tab, ["I can't tell"])
  }
}

test "a fault that's found by elimination can be confirmed" {
  tab = open_tab("/")
  press_each(tab, all_looks_well)
  expect steps.prompt(tab)[1] == "Hand strings crossed"
  expect tab.texts(css(".confirmation p"))
    == ["Rock the hand bar, raising the end on his left. Which hand lifts?"]
  expect tab.is_visible("If that shows the fault:")

  press_each(tab, ["His right, all the way"])
  expect steps.prompt(tab)[1] == "Hand strings crossed"
  expect tab.count(css(".confirmation")) == 0 and not tab.is_visible("If that shows the fault:")
  expect tab.texts(css("figcaption")) == ["The ring marks what to mend."]
}

test "a test and a confirming test both say whose left, whichever side he's seen from" {
  tab = open_tab("/")
  if each(false, true) { tab.click("From behind") }
  press_each(tab, ["Nothing, he hangs true", "He nods"])
  expect steps.prompt(tab)[1] == "Rock the leg bar, raising the end on his left."

  press_each(tab, ["His left, all the way"])
  expect tab.texts(css(".confirmation p"))
    == ["Rock the hand bar, raising the end on his left. Which hand lifts?"]
}

test "a king with nothing wrong gets the all clear" {
  tab = open_tab("/")
  press_each(tab, all_looks_well)
  press_each(tab, ["His left, all the way"])
  expect steps.prompt(tab)[1] == "His strings seem sound"
}

test "not being able to confirm a fault keeps the warning, and offers the tests again" {
  tab = open_tab("/")
  press_each(tab, all_looks_well)
  press_each(tab, ["I can't tell"])
  expect tab.is_visible(warning) and tab.count(css(".retries")) == 0
  expect tab.texts(css(".confirmation p"))
    == ["Rock the hand bar, raising the end on his right. Which hand lifts?"]

  press_each(tab, ["I can't tell"])
  expect steps.prompt(tab)[1] == "Hand strings crossed" and tab.is_visible(warning)
  expect tab.texts(css(".retries button")) == ["Retry left wave", "Retry right wave"]

  (seen, heading) = each(
    ("His right, all the way", "His strings seem sound"),
    ("His left, all the way", "Hand strings crossed"),
  )
  press_each(tab, ["Retry right wave", seen])
  expect steps.prompt(tab)[1] == heading and not tab.is_visible(warning)
  expect tab.count(css(".retries")) == 0
}

test "a tie that has never shown itself has the warning too" {
  tab = open_tab("/")
  press_each(tab, ["Nothing, he hangs true", "I can't tell"])
  press_each(tab, ["His left, all the way", "His left, all the way"])
  expect lit_lamps(tab) == [:back_slack, :back_snapped] and tab.is_visible(warning)
  expect tab.texts(css(".retries button")) == ["Retry nod"]

  press_each(tab, ["Retry nod"])
  expect tab.texts(css(".confirmation p")) == ["Tip the nose of the control down. Does he nod?"]
  press_each(tab, ["He nods"])
  expect steps.prompt(tab)[1] == "His strings seem sound"
}

test "a check takes the place of an open confirming test, for a tie as for a single fault" {
  to_tie: [Str] = [hangs_true, cannot_tell, left_high, left_high, "Retry nod"]
  to_fault: [Str] = [hangs_true, "He nods", left_high, cannot_tell, cannot_tell, "Retry left wave"]
  tab = start(each(to_tie, to_fault))
  expect tab.is_visible(warning) and not tab.is_visible("Before he goes back on")
  press_each(tab, [mended(lit_lamps(tab)[0])])
  expect not tab.is_visible(warning) and tab.is_visible("Before he goes back on")
}

test "after a repair, a confirming test is an ordinary one, and leads to Ready to go on" {
  tab = open_tab("/")
  press_each(tab, [steps.lamp(:back_slack), mended(:back_slack), "He nods"])
  press_each(tab, ["Nothing, he hangs true", "His left, all the way"])
  expect lit_lamps(tab) == [:hands_crossed]
  expect steps.prompt(tab) == [
    "Test 4 · Left wave",
    "Rock the hand bar, raising the end on his left.",
    "Which hand lifts?",
  ]
  expect not tab.is_visible(warning) and tab.count(css(".repair, .flaw")) == 0

  // No verdict names the one suspect, so M has nothing to record.
  tab.press("m")
  (seen, legend) = each(
    ("His left, all the way", "Ready to go on"),
    ("His right, all the way", "Fault found"),
    ("Neither one", "No match"),
  )
  press_each(tab, [seen])
  expect steps.prompt(tab)[0] == legend and steps.recorded(tab) == [:back_slack]
}

test "on a phone, the warning on the back string's tie is in sight" {
  tab = open_tab("/")
  tab.resize(390, 700)
  press_each(tab, ["Nothing, he hangs true", "I can't tell"])
  press_each(tab, ["His left, all the way", "His left, all the way"])
  box = tab.bounding_box(css("h3", text: warning))
  expect 0.0 <= box.y and box.y + box.height <= 700.0
}

// One way to reach each verdict on a sound king that names a fault, whichever tests are unclear.
fn false_alarms() -> List<Inquiry> {
  var found = Map<(List<Fault>, key.Test?), Inquiry>()
  for unclear in subsets(key.Test.all) {
    var inquiry = Inquiry()
    for passed in walk(edit inquiry, none, unclear) {
      if verdict.stage_of(passed) is :found(_) | :tied(_) {
        found[(passed.suspects(), verdict.open_test(passed))] = passed
      }
    }
  }

  found.values()
}

test "nobody is told how to mend a sound king before they've seen or heard the warning" {
  set_time_limit(120s)
  tab = open_still(320, 480)
  for inquiry in false_alarms() {
    load(tab, json.encode(inquiry))
    box = tab.bounding_box(css("h3", text: warning))
    expect 0.0 <= box.y and box.y + box.height <= 480.0
    expect box.y < tab.bounding_box(css(".desk > .repair, .tie")).y
    expect tab.has_text(css("figcaption"), "Lit strings are still suspect.")

    announced = tab.texts(css(".desk [aria-live]")).join(" ")
    expect announced.contains(warning)
    if verdict.open_test(inquiry) is some(test) { expect announced.contains(key.instruction(test)) }
  }
}

test "just the verdicts that name a fault or a tie say to record the repair, and only once" {
  cases: [([Str], Str, Int)] = [
    (["One foot drags", "Neither one"], "Fault found", 1),
    (all_looks_well, "Fault found", 1),
    (["One foot drags", cannot_tell, cannot_tell, cannot_tell], "Too close to call", 1),
    ([hangs_true, "He nods", left_high, left_high], "All clear", 0),
    (["One foot drags", "His right, all the way"], "No match", 0),
    (["One foot drags"], "Test 2 · Left step", 0),
  ]
  (answers, legend, times) = each(cases)
  tab = start(answers)
  expect steps.prompt(tab)[0] == legend and steps.second_fault_warnings(tab) == times
}

test "answers that disagree name no fault" {
  tab = open_tab("/")
  press_each(tab, ["One foot drags", "His right, all the way"])
  expect steps.prompt(tab)[1] == "No single fault fits"
  expect lit_lamps(tab).is_empty()
  expect tab.count(css(".repair")) == 0
}

// These were worked out by hand from the stringing plan.
const trails: [([Str], Str)] = [
  (["His head droops", "Only as far as level"], "Head string slack"),
  (["His head droops", "It stays on his chest"], "Head string snapped"),
  (["One hand hangs low", "His left, only a little"], "Left hand string slack"),
  (["One hand hangs low", "Neither one"], "Left hand string snapped"),
  (["One hand hangs low", left_high, "His right, only a little"], "Right hand string slack"),
  (["One hand hangs low", left_high, "Neither one"], "Right hand string snapped"),
  (["One foot drags", "His left, only a little"], "Left knee string slack"),
  (["One foot drags", "Neither one"], "Left knee string snapped"),
  (["One foot drags", left_high, "His right, only a little"], "Right knee string slack"),
  (["One foot drags", left_high, "Neither one"], "Right knee string snapped"),
  ([hangs_true, "He nods", "His right, all the way"], "Knee strings crossed"),
  ([hangs_true, "He nods", left_high], "Hand strings crossed"),
]

test "each fault that can be singled out is reached by describing it" {
  (answers, title) = each(trails)
  tab = open_tab("/")
  press_each(tab, answers)
  expect steps.prompt(tab)[..2] == ["Fault found", title]
  expect lit_lamps(tab).map(fault => "{fault.title}") == [title]
}

test "with no repair, a sound king gets the warning and then the plain all clear" {
  tab = start([hangs_true, "He nods", left_high])
  expect prompt(tab)[1] == "Hand strings crossed" and tab.is_visible(warning)
  press_each(tab, [left_high])
  expect prompt(tab)[0] == "All clear" and not tab.is_visible("Ready to go on")
}
