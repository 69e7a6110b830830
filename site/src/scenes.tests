// The screens whose light is measured. A page test can't read pixels, so test/light.mjs has these
// photographed, and measures the pictures.
import test_tabs { css, open_tab }
import ./steps {
  all_looks_well, cannot_tell, feels_fine, hangs_true, lamp, left_high, mended, owe_the_nod,
  press_each, restring_the_knee, take_back, take_back_repair,
}

const drags = "One foot drags"
const knee_lamp = lamp(:left_knee_slack)
const restrung = mended(:left_knee_snapped)
const to_second_check: [Str] = [drags, "Neither one", restrung, "Neither one", restrung]

const to_ready: [Str] = [
  drags,
  "Neither one",
  restrung,
  left_high,
  hangs_true,
  left_high,
  "He nods",
]

const to_not_ready: [Str] = [
  drags,
  "Neither one",
  restrung,
  left_high,
  hangs_true,
  left_high,
  cannot_tell,
  lamp(:back_slack),
  feels_fine,
]

// A phone is upright or on its side. A laptop's window is the size that a tab opens at.
pub table Device | size: (Int, Int)? {
  laptop         | none
  upright        | (390, 700)
  on_side        | (800, 390)
}

pub table Scene   | shows: Str          | on: Device | presses: [Str] {
  question        | "What hangs wrong?" | :laptop    | []
  from_behind     | "Which knee lifts?" | :laptop    | ["From behind", drags]
  found           | "Fault found"       | :laptop    | [drags, "Neither one"]
  tie             | "Retry look up"     | :laptop    | ["His head droops", cannot_tell]
  no_fit          | "No match"          | :laptop    | [drags, "His right, all the way"]
  confirming      | "Which hand lifts?" | :laptop    | all_looks_well
  card            | "Still in play"     | :laptop    | [knee_lamp]
  toast           | "Answers cleared"   | :laptop    | [drags, "Start over"]
  toast_and_card  | "Answers cleared"   | :laptop    | [drags, "Start over", knee_lamp]
  notice          | "couldn't be saved" | :laptop    | [drags]
  notice_and_card | "couldn't be saved" | :laptop    | [drags, knee_lamp]
  hover_and_focus | "Which knee lifts?" | :laptop    | [drags]
  held_button     | "Which knee lifts?" | :laptop    | [drags]
  selected_text   | "What hangs wrong?" | :laptop    | []
  phone           | "Which knee lifts?" | :upright   | [drags]
  phone_on_side   | "Which knee lifts?" | :on_side   | [drags]
  offered_card    | "end for end"       | :laptop    | [drags, "Neither one", "Knee strings crossed"]
  check           | "Failed its check"  | :laptop    | to_second_check
  ready           | "Ready to go on"    | :laptop    | to_ready
  phone_note      | "I've mended this"  | :upright   | [drags, "Neither one"]
  phone_card      | "I've mended this"  | :upright   | [lamp(:left_knee_snapped)]
  phone_check     | "he goes back on"   | :upright   | restring_the_knee
  phone_repairs   | "Failed its check"  | :upright   | to_second_check
  check_on_side   | "he goes back on"   | :on_side   | restring_the_knee
  phone_feel      | "string feels fine" | :upright   | [knee_lamp]
  not_ready       | "Not ready yet"     | :laptop    | to_not_ready
  owed_test       | "a test to pass"    | :laptop    | owe_the_nod
}

// The gate also takes these with the dimmer down, and under a high-contrast theme. The page, a card
// and a toast are each dimmed by themselves. A theme has its own colors for a pressed switch, and
// for the slider, which has the focus in the first scene.
pub const always_dimmed: [Scene] = [:question, :from_behind, :card, :toast, :notice]

pub fn photograph(scene: Scene, brightness: Int) {
  tab = open_tab("/")
  tab.set_dark_mode(false)
  tab.set_reduced_motion(true)
  tab.type("Brightness", "{brightness}")
  tab.set_storage_full(scene is :notice | :notice_and_card)
  press_each(tab, scene.presses)
  if scene.on.size is some((width, height)) { tab.resize(width, height) }

  // A few scenes also have the pointer or the focus somewhere.
  match scene {
    :hover_and_focus => {
      tab.press("tab")
      tab.hover("Neither one")
    }
    :held_button => {
      tab.hover(take_back(:hang))
      tab.pointer_down()
    }
    :selected_text => tab.double_click(css(".prompt h2"))
    :phone_note | :phone_card => tab.hover(restrung)
    :phone_repairs => tab.hover(take_back_repair())
    else => {}
  }

  expect tab.screen().contains(scene.shows)
  tab.screenshot("light-{scene.name}-{brightness}")
}
