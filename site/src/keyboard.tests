import test_tabs { css, open_tab, wait }
import ./double_tap { settle_time }
import ./rig
import ./steps { mended, press_keys, prompt, take_back }

with test_tabs

test "each number gives the answer that it's printed on" {
  tab = open_tab("/")
  expect tab.texts(css(".answers kbd")) == ["1", "2", "3", "4", "0"]
  press_keys(tab, ["3", "0", "4"])
  expect tab.texts(css(".said"))
    == ["Level hang: One foot drags", "Left step: Couldn't tell", "Right step: Neither one"]
}

test "Backspace takes back the last answer, and S starts over" {
  tab = open_tab("/")
  press_keys(tab, ["3", "4", "backspace"])
  expect tab.texts(css(".said")) == ["Level hang: One foot drags"]
  press_keys(tab, ["s"])
  expect tab.count(css(".said")) == 0
}

test "keys do nothing when they have nothing to act on" {
  tab = open_tab("/")
  press_keys(tab, ["backspace", "s", "1", "4", "2", "1"])
  expect tab.texts(css(".said")) == ["Level hang: His head droops", "Look up: Only as far as level"]
}

test "the keys answer a confirming test too" {
  tab = open_tab("/")
  press_keys(tab, ["4", "1", "1", "1"])
  expect prompt(tab)[0] == "All clear"
}

test "a key that's held down answers once" {
  tab = open_tab("/")
  tab.key_down("3")
  wait(1s)
  tab.key_repeat("3")
  expect tab.count(css(".said")) == 1
}

test "3, 0 and 4 name the right knee, however fast they come" {
  tab = open_tab("/")
  press_keys(tab, ["3", "0", "4"], gap: each(50ms, 250ms, 500ms))
  expect prompt(tab)[1] == "Right knee string snapped"
}

test "the same key counts each time that it's pressed" {
  tab = open_tab("/")
  press_keys(tab, ["3", "0", "0", "0"], gap: 50ms)
  expect prompt(tab)[1] == "It's one of these four"
}

table Key   | pressed: Str {
  one       | "1"
  two       | "2"
  three     | "3"
  four      | "4"
  unclear   | "0"
  mended    | "m"
  take_back | "backspace"
  restart   | "s"
}

data Stroke { pause_ms: Int where 0 <= it <= 400, which: Key }
type Strokes = List<Stroke> where 4 <= it.size <= 10

test "any keys, at any pace after a tap, do just what they do when they're pressed slowly" (
  strokes: Strokes,
) {
  set_time_limit(120s)
  (slow, quick) = (open_tab("/"), open_tab("/", browser: "quick"))
  for tab in [slow, quick] { tab.set_frame_rate(1) }
  steps.press_each(slow, ["One foot drags"])
  press_keys(slow, strokes.map(stroke => stroke.which.pressed))

  quick.click("One foot drags")
  for stroke in strokes {
    wait(Duration.from_ms(stroke.pause_ms))
    quick.press(stroke.which.pressed)
  }

  wait(settle_time)
  expect quick.stored(:session, "inquiry") == slow.stored(:session, "inquiry")
  expect quick.screen() == slow.screen()
}

test "the keys don't answer from behind a fault's card" {
  tab = open_tab("/")
  tab.click("Head string slack: in play")
  press_keys(tab, ["1", "escape"])
  expect prompt(tab)[0] == "Test 1 · Level hang"
}

test "M records the fault of a verdict that names just one, even with the warning" {
  cases: [([Str], rig.Fault)] = [
    (["3", "4"], :left_knee_snapped),
    (["4", "1", "1"], :hands_crossed),
  ]
  (keys, fault) = each(cases)
  tab = open_tab("/")
  press_keys(tab, keys)
  expect tab.texts(css(".mended kbd")) == ["M"]
  press_keys(tab, ["m", "m"])
  expect steps.recorded(tab) == [fault]
}

test "M does nothing at a test, a tie, the all clear or no match" {
  runs: [[Str]] = [["3"], ["4", "2"], ["4", "1", "1", "1"], ["3", "3"]]
  tab = open_tab("/")
  press_keys(tab, each(runs))
  press_keys(tab, ["m"])
  expect steps.recorded(tab) == [] and tab.count(css(".mended kbd")) == 0
}

test "M doesn't record the verdict's fault from behind another's card" {
  tab = open_tab("/")
  press_keys(tab, ["3", "4"])
  tab.click(steps.lamp(:head_slack))
  press_keys(tab, ["m"])
  expect steps.recorded(tab) == [] and tab.count(css("dialog kbd")) == 0
}
