// What the page tests do and read.
import test_tabs { BrowserTab, css, wait }
import ./key { Test }
import ./rig { Fault }
import ./session

// Presses each button in turn, at a person's pace.
pub fn press_each(tab: BrowserTab, labels: [Str]) {
  for label in labels {
    tab.click(label)
    wait(session.settle_time)
  }
}

// The button that takes back a test's answer, however many suspects that restores.
pub fn take_back(test: Test) -> Text {
  css("button[aria-label^='Take back {test.title.lower_ascii()},']")
}

pub fn lit_lamps(tab: BrowserTab) -> List<Fault> {
  Fault.all.filter(fault => tab.count(css(".lamp.lit[aria-label='{fault.title}: in play']")) == 1)
}

// The lines at the top of the key.
pub fn prompt(tab: BrowserTab) -> List<Text> { tab.texts(css(".prompt > *")) }

pub fn tally(tab: BrowserTab) -> Text { tab.texts(css(".tally")).join("") }

// How many times the page warns of a second fault.
pub fn second_fault_warnings(tab: BrowserTab) -> Int {
  words = "The key finds one fault at a time. Start over after the repair, in case he has another."
  tab.texts(css("p")).count(line => line == words)
}

pub fn number_at(tab: BrowserTab, selector: Str, attribute: Str) -> F64 {
  tab.attribute(css(selector), attribute)?.to_float() else panic("{selector} has no {attribute}")
}
