import test_tabs { css, open_tab }
import ./rig { Fault }
import ./steps { lit_lamps, mended, press_each, prompt, start, tally }

with test_tabs

test "it opens at the first test, with every lamp lit" {
  tab = open_tab("/")
  expect prompt(tab)
    == ["Test 1 · Level hang", "Hold the control level and still.", "What hangs wrong?"]
  expect lit_lamps(tab) == Fault.all
  expect tally(tab) == "14 of 14 in play"
}

test "an answer puts out the lamps that don't fit it, and brings the next test" {
  tab = open_tab("/")
  press_each(tab, ["One foot drags"])
  expect lit_lamps(tab)
    == [:left_knee_slack, :left_knee_snapped, :right_knee_slack, :right_knee_snapped]
  expect tally(tab) == "4 of 14 in play"
  expect prompt(tab)
    == ["Test 2 · Left step", "Rock the leg bar, raising the end on his left.", "Which knee lifts?"]
  expect tab.texts(css(".answer > span"))
    == ["His left, all the way", "His left, only a little", "His right, all the way", "Neither one"]
}

test "not being able to tell puts out no lamp, and brings another test" {
  tab = open_tab("/")
  press_each(tab, ["I can't tell"])
  expect lit_lamps(tab) == Fault.all
  expect prompt(tab)[0] == "Test 2 · Both knees"
}

test "README.md's example runs as shown, from the dragging foot to Ready to go on" {
  rows: [(Str, Str)] = [
    ("Test 1 · Level hang", "One foot drags"),
    ("Test 2 · Left step", "Neither one"),
    ("Fault found", mended(:left_knee_snapped)),
    ("Before he goes back on", "His left, all the way"),
    ("Test 2 · Level hang", "Nothing, he hangs true"),
    ("Test 3 · Left wave", "His left, all the way"),
    ("Test 4 · Nod", "He nods"),
  ]
  tab = start([])
  for (legend, button) in rows {
    expect prompt(tab)[0] == legend
    press_each(tab, [button])
  }

  expect prompt(tab)[0] == "Ready to go on"
}

test "a screen reader hears every word that's on a button with a label of its own" {
  tab = open_tab("/")
  press_each(tab, ["One foot drags", "Neither one"])
  tab.click("Left knee string snapped: in play")
  faces = tab.texts(css("button[aria-label]"))
  expect faces.has("Take back restores 3") and faces.has("snapped")
  for face in faces {
    for word in face.words() {
      expect tab.texts(css("button[aria-label]:not([aria-label*=\"{word}\"])", text: face)) == []
    }
  }
}
