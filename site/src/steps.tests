// What the page tests do and read.
import json
import test_tabs { BrowserTab, css, open_tab, wait }
import ./double_tap { settle_time }
import ./inquiry { Inquiry }
import ./key { Test }
import ./rig { Fault, String }

// These are on buttons.
pub const hangs_true = "Nothing, he hangs true"
pub const left_high = "His left, all the way"
pub const cannot_tell = "I can't tell"
pub const feels_fine = "This string feels fine"

// The page says these.
pub const warning = "Nothing has looked wrong yet. To be sure:"
pub const check_legend = "Before he goes back on"
pub const retry_only = "Only a test where you couldn't tell would narrow it down."
pub const retry_or_feel = "Retry a test, or feel a string and cross it off on its card."
pub const owed_reason = "A string that feels fine still has a test to pass."

// A sound king's first answers. They leave just the crossed hand strings, with the warning.
pub const all_looks_well: [Str] = [hangs_true, "He nods", left_high]

// These find a snapped left knee string and record its repair, which opens its check.
pub const restring_the_knee: [Str] = ["One foot drags", "Neither one", mended(:left_knee_snapped)]

// These put out every lamp, but only a feel has cleared the back string, so the nod is owed.
pub const owe_the_nod: [Str] = [hangs_true, lamp(:back_slack), feels_fine, left_high, left_high]

// Opens the page and presses each button. It draws few frames, which makes a test quicker.
pub fn start(presses: [Str]) -> BrowserTab {
  tab = open_tab("/")
  tab.set_frame_rate(1)
  press_each(tab, presses)
  tab
}

// Opens the page in a window of this size, with the drawing held still.
pub fn open_still(width: Int, height: Int) -> BrowserTab {
  tab = open_tab("/")
  tab.resize(width, height)
  tab.set_reduced_motion(true)
  tab
}

// Reloads the page, with this as its saved answers and repairs.
pub fn load(tab: BrowserTab, saved: Str) {
  tab.store(:session, "inquiry", saved)
  tab.reload()
}

// Presses each button in turn, at a person's pace.
pub fn press_each(tab: BrowserTab, labels: [Str]) {
  for label in labels {
    tab.click(label)
    wait(settle_time)
  }
}

// `gap` is the wait after each key.
pub fn press_keys(tab: BrowserTab, keys: [Str], gap: Duration = settle_time) {
  for name in keys {
    tab.press(name)
    wait(gap)
  }
}

// The button that takes back a test's answer, however many suspects that restores.
pub fn take_back(test: Test) -> Text {
  css("button[aria-label^='Take back {test.title.lower_ascii()},']")
}

pub fn take_back_feel(string: String) -> Text {
  css("button[aria-label^='Take back {string.label.lower_ascii()} string,']")
}

pub fn take_back_repair() -> Text { css("button[aria-label^='Take back repair,']") }

// A fault's lamp, whether or not it's lit.
pub fn lamp(fault: Fault) -> Text { css(".lamp[aria-label^='{fault.title}']") }

// The button at the end of a fault's note.
pub fn mended(fault: Fault) -> Text { "I've mended this: {fault.title}" }

// The faults whose repairs have been saved.
pub fn recorded(tab: BrowserTab) -> List<Fault> {
  saved = tab.stored(:session, "inquiry") else return []
  inquiry = json.try_decode<Inquiry>(saved) else panic("{saved} can't be read")
  inquiry.repairs.map(repair => repair.fault)
}

pub fn tonight(tab: BrowserTab) -> List<Text> { tab.texts(css(".repaired")) }

pub fn lit_lamps(tab: BrowserTab) -> List<Fault> {
  Fault.all.filter(fault => tab.count(css(".lamp.lit[aria-label='{fault.title}: in play']")) == 1)
}

// The lines at the top of the key.
pub fn prompt(tab: BrowserTab) -> List<Text> { tab.texts(css(".prompt > *")) }

pub fn tally(tab: BrowserTab) -> Text { tab.texts(css(".tally")).join("") }

// How many times the page warns of a second fault.
pub fn second_fault_warnings(tab: BrowserTab) -> Int {
  words = "The key finds one fault at a time. Record the repair, in case he has another."
  tab.texts(css("p")).count(line => line == words)
}

pub fn shows_no_verdict(tab: BrowserTab) -> Bool {
  legend = prompt(tab)[0]
  (legend == check_legend or legend.starts_with("Test "))
    and tab.count(css(".repair, .tie, .confirmation, .retries, .flaw")) == 0
    and second_fault_warnings(tab) == 0
}

pub fn number_at(tab: BrowserTab, selector: Str, attribute: Str) -> F64 {
  tab.attribute(css(selector), attribute)?.to_float() else panic("{selector} has no {attribute}")
}
