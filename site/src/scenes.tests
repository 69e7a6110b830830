// The screens whose light is measured. A page test can't read pixels, so test/light.mjs has these
// photographed, and measures the pictures.
import test_tabs { css, open_tab }
import ./steps { press_each, take_back }

const lamp = "Left knee string slack: in play"
const all_looks_well: [Str] = ["Nothing, he hangs true", "He nods", "His left, all the way"]

pub table Scene   | shows: Str          | presses: [Str] {
  question        | "What hangs wrong?" | []
  from_behind     | "Which knee lifts?" | ["From behind", "One foot drags"]
  found           | "Fault found"       | ["One foot drags", "Neither one"]
  tie             | "Retry look up"     | ["His head droops", "I can't tell"]
  no_fit          | "No match"          | ["One foot drags", "His right, all the way"]
  confirming      | "Which hand lifts?" | all_looks_well
  card            | "Still in play"     | [lamp]
  toast           | "Answers cleared"   | ["One foot drags", "Start over"]
  toast_and_card  | "Answers cleared"   | ["One foot drags", "Start over", lamp]
  notice          | "couldn't be saved" | ["One foot drags"]
  notice_and_card | "couldn't be saved" | ["One foot drags", lamp]
  hover_and_focus | "Which knee lifts?" | ["One foot drags"]
  held_button     | "Which knee lifts?" | ["One foot drags"]
  selected_text   | "What hangs wrong?" | []
  phone           | "Which knee lifts?" | ["One foot drags"]
  phone_on_side   | "Which knee lifts?" | ["One foot drags"]
}

pub fn photograph(scene: Scene, brightness: Int) {
  tab = open_tab("/")
  tab.set_dark_mode(false)
  tab.set_reduced_motion(true)
  tab.type("Brightness", "{brightness}")
  tab.set_storage_full(scene is :notice | :notice_and_card)
  press_each(tab, scene.presses)
  match scene {
    :hover_and_focus => {
      tab.press("tab")
      tab.hover("Neither one")
    }
    :held_button => {
      tab.hover(take_back(:hang))
      tab.pointer_down()
    }
    :selected_text => tab.double_click(css(".prompt h2"))
    :phone => tab.resize(390, 700)
    :phone_on_side => tab.resize(800, 390)
    else => {}
  }

  expect tab.screen().contains(scene.shows)
  tab.screenshot("light-{scene.name}-{brightness}")
}
