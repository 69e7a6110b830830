import test_tabs { BrowserTab, css, open_tab, wait }
import ./point { Point }
import ./pose { Pose }
import ./rig { String }
import ./steps { all_looks_well, number_at, press_each, take_back }
import ./threads

with test_tabs

fn glowing(tab: BrowserTab, glow: Str) -> List<String> {
  String.all.filter(
    string => tab.attribute(css("figure [data-string={string.name}]"), "data-glow") == glow
  )
}

fn lit_parts(tab: BrowserTab) -> List<String> {
  String.all.filter(string => tab.count(css("figure .lit[data-part={string.name}]")) == 1)
}

fn ringed(tab: BrowserTab) -> List<String> {
  String.all.filter(string => tab.count(css("figure [data-string={string.name}] .flaw")) == 1)
}

fn path_of(tab: BrowserTab, string: String) -> Text {
  tab.attribute(css("figure [data-string={string.name}] path"), "d") else ""
}

test "the king and his strings dim as suspects are cleared, and light again" {
  tab = open_tab("/")
  expect glowing(tab, "full") == String.all and lit_parts(tab) == String.all

  press_each(tab, ["One foot drags"])
  expect glowing(tab, "half") == [:left_knee, :right_knee]
  expect glowing(tab, "out") == [:head, :back, :left_hand, :right_hand]
  expect lit_parts(tab) == [:left_knee, :right_knee] and ringed(tab).is_empty()
  expect tab.name_of(css("figure .drawing")) == "The king. Suspect strings: left knee, right knee."

  press_each(tab, ["Neither one"])
  expect glowing(tab, "full") == [:left_knee] and glowing(tab, "out").size == 5
  expect lit_parts(tab) == [:left_knee] and ringed(tab) == [:left_knee]

  press_each(tab, [take_back(:left_step)])
  expect lit_parts(tab) == [:left_knee, :right_knee] and ringed(tab).is_empty()
}

test "the drawing acts out the test that's being asked, and then holds it" {
  tab = open_tab("/")
  press_each(tab, ["One foot drags"])
  expect 536.0 < number_at(tab, "figure [data-part=left_knee] .tip", "cy") < 612.0

  wait(5s)
  expect tab.attribute(css("figure .arrow"), "data-arrow") == "left_knee"
  expect path_of(tab, :left_knee).starts_with("M68.0 28.0L")
  expect path_of(tab, :right_knee).starts_with("M-68.0 54.0L")
  expect number_at(tab, "figure [data-part=left_knee] .tip", "cy") == 536.0
  expect number_at(tab, "figure [data-part=right_knee] .tip", "cy") == 612.0
}

test "for someone who wants less motion, it goes straight to the end of the move" {
  tab = open_tab("/")
  tab.set_reduced_motion(true)
  press_each(tab, ["One foot drags"])
  expect number_at(tab, "figure [data-part=left_knee] .tip", "cy") == 536.0
}

test "a snapped string is drawn in two pieces, and a slack one in a curve" {
  tab = open_tab("/")
  press_each(tab, ["One foot drags", "Neither one"])
  expect path_of(tab, :left_knee).bytes.count(byte => byte == 'M') == 2
  press_each(tab, [take_back(:left_step), "His left, only a little"])
  expect path_of(tab, :left_knee).bytes.count(byte => byte == 'M') == 1
  expect path_of(tab, :left_knee).has('C')
}

test "crossed strings run from the wrong ends of their bar" {
  tab = open_tab("/")
  press_each(tab, all_looks_well)
  press_each(tab, ["His right, all the way"])
  wait(5s)
  expect path_of(tab, :left_hand) == "M-146.0 98.0L126.0 392.0"
  expect path_of(tab, :right_hand) == "M146.0 66.0L-128.0 280.0"
}

// The string whose top is nearest to a label.
fn string_beside(tab: BrowserTab, label: Str) -> String? {
  [x, y] = ["x", "y"].filter_map(
    name => tab.attribute(css("figure text", text: label), name)?.to_float()
  ) else return none
  String.all.min_by(string => threads.peg(Pose { test: :hang }, string).distance_to(Point(x, y)))
}

test "each part of the control that an instruction names is labeled in the right place" {
  tab = open_tab("/")
  expect string_beside(tab, "leg bar") == :right_knee
  expect string_beside(tab, "hand bar") == :right_hand
  expect string_beside(tab, "nose") == :head
  expect string_beside(tab, "tail") == :back
}

test "the drawing rocks the same end of the bar that a confirming test asks for" {
  tab = open_tab("/")
  press_each(tab, ["Nothing, he hangs true", "He nods", "His left, all the way", "I can't tell"])
  expect tab.is_visible("Rock the hand bar, raising the end on his right. Which hand lifts?")
  expect tab.attribute(css("figure .arrow"), "data-arrow") == "right_hand"
}

test "the drawing acts out the test that would confirm a tie" {
  tab = open_tab("/")
  press_each(tab, ["Nothing, he hangs true", "I can't tell"])
  press_each(tab, ["His left, all the way", "His left, all the way", "Retry nod"])
  expect tab.attribute(css("figure .arrow"), "data-arrow") == "head"
  expect tab.texts(css("figcaption")) == ["A sound king does this. Lit strings are still suspect."]
}
