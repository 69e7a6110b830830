// The screens whose light is measured. A page test can't read pixels, so test/light.mjs has these
// photographed, and measures the pictures.
import test_tabs { css, open_tab }
import ./steps { all_looks_well, lamp, owe_the_nod, press_each, restring_the_knee, take_back }

const knee_lamp = lamp(:left_knee_slack)
const restrung = steps.mended(:left_knee_snapped)
const to_second_check: [Str] = ["One foot drags", "Neither one", restrung, "Neither one", restrung]

const to_ready: [Str] = [
  "One foot drags", "Neither one", restrung, "His left, all the way", "Nothing, he hangs true",
  "His left, all the way", "He nods",
]

const to_not_ready: [Str] = [
  "One foot drags", "Neither one", restrung, "His left, all the way", "Nothing, he hangs true",
  "His left, all the way", "I can't tell", "Back string slack: in play", steps.feels_fine,
]

pub table Scene   | shows: Str          | presses: [Str] {
  question        | "What hangs wrong?" | []
  from_behind     | "Which knee lifts?" | ["From behind", "One foot drags"]
  found           | "Fault found"       | ["One foot drags", "Neither one"]
  tie             | "Retry look up"     | ["His head droops", "I can't tell"]
  no_fit          | "No match"          | ["One foot drags", "His right, all the way"]
  confirming      | "Which hand lifts?" | all_looks_well
  card            | "Still in play"     | [knee_lamp]
  toast           | "Answers cleared"   | ["One foot drags", "Start over"]
  toast_and_card  | "Answers cleared"   | ["One foot drags", "Start over", knee_lamp]
  notice          | "couldn't be saved" | ["One foot drags"]
  notice_and_card | "couldn't be saved" | ["One foot drags", knee_lamp]
  hover_and_focus | "Which knee lifts?" | ["One foot drags"]
  held_button     | "Which knee lifts?" | ["One foot drags"]
  selected_text   | "What hangs wrong?" | []
  phone           | "Which knee lifts?" | ["One foot drags"]
  phone_on_side   | "Which knee lifts?" | ["One foot drags"]
  offered_card    | "end for end"       | ["One foot drags", "Neither one", "Knee strings crossed"]
  check           | "Failed its check"  | to_second_check
  ready           | "Ready to go on"    | to_ready
  phone_note      | "I've mended this"  | ["One foot drags", "Neither one"]
  phone_card      | "I've mended this"  | ["Left knee string snapped: in play"]
  phone_check     | "he goes back on"   | restring_the_knee
  phone_repairs   | "Failed its check"  | to_second_check
  check_on_side   | "he goes back on"   | restring_the_knee
  phone_feel      | "string feels fine" | [knee_lamp]
  not_ready       | "Not ready yet"     | to_not_ready
  owed_test       | "a test to pass"    | owe_the_nod
}

// The gate also takes these with the dimmer down, and under a high-contrast theme. The page, a card
// and a toast are each dimmed by themselves. A theme has its own colors for a pressed switch, and
// for the slider, which has the focus in the first scene.
pub const always_dimmed: [Scene] = [:question, :from_behind, :card, :toast, :notice]

pub fn photograph(scene: Scene, brightness: Int) {
  tab = open_tab("/")
  tab.set_dark_mode(false)
  tab.set_reduced_motion(true)
  tab.type("Brightness", "{brightness}")
  tab.set_storage_full(scene is :notice | :notice_and_card)
  press_each(tab, scene.presses)
  match scene {
    :hover_and_focus => {
      tab.press("tab")
      tab.hover("Neither one")
    }
    :held_button => {
      tab.hover(take_back(:hang))
      tab.pointer_down()
    }
    :selected_text => tab.double_click(css(".prompt h2"))
    :phone | :phone_check | :phone_feel => tab.resize(390, 700)
    :phone_note | :phone_card | :phone_repairs => {
      tab.resize(390, 700)
      tab.hover(if scene == :phone_repairs { steps.take_back_repair() } else { restrung })
    }
    :phone_on_side | :check_on_side => tab.resize(800, 390)
    else => {}
  }

  expect tab.screen().contains(scene.shows)
  tab.screenshot("light-{scene.name}-{brightness}")
}
