import test_tabs { BrowserTab, css, open_tab }
import ./steps { press_each, start }

with test_tabs

// Whether the first is farther to the right of the screen than the second.
fn is_right_of(tab: BrowserTab, first: Str, second: Str) -> Bool {
  tab.bounding_box(first).x > tab.bounding_box(second).x
}

// Whether his left is on the screen's right, in each place that shows both of his sides.
fn left_is_on_right(tab: BrowserTab) -> List<Bool> {
  places = ["figure [data-part", "figure [data-string", ".answer:first-child [data-part"]
  places.map(place => is_right_of(tab, css("{place}=left_knee]"), css("{place}=right_knee]")))
    + [is_right_of(tab, css(".side", text: "his left"), css(".side", text: "his right"))]
}

test "seen from behind, the king, his strings, the answers and the labels all change sides" {
  tab = open_tab("/")
  press_each(tab, ["One foot drags"])
  expect left_is_on_right(tab) == [true, true, true, true] and tab.count(css(".face")) == 5
  tab.click("From behind")
  expect left_is_on_right(tab) == [false, false, false, false] and tab.count(css(".face")) == 0
}

test "the dimmer sets the brightness, and both switches are remembered" {
  tab = open_tab("/")
  tab.type("Brightness", "50")
  expect tab.attribute(css(".console"), "style") == "--brightness: 50%;"

  tab.click("From behind")
  tab.reload()
  expect tab.value("Brightness") == "50"
  expect tab.attribute("From behind", "aria-pressed") == "true"
}

test "an answer outlasts the dimmer, From behind and a reload" {
  tab = open_tab("/")
  press_each(tab, ["One foot drags"])
  tab.type("Brightness", "50")
  tab.click("From behind")
  tab.reload()
  expect tab.texts(css(".said")) == ["Level hang: One foot drags"]
  expect steps.tally(tab) == "4 of 14 in play" and steps.prompt(tab)[0] == "Test 2 · Left step"
}

test "no setting of either switch changes the answers, as shown or as saved" {
  tab = start(["One foot drags", "I can't tell", "Neither one"][..each(0..=3)])
  before = (tab.texts(css(".said")), tab.stored(:session, "inquiry"))
  for brightness in 30..=100 by 5 {
    tab.type("Brightness", "{brightness}")
    expect (tab.texts(css(".said")), tab.stored(:session, "inquiry")) == before
    press_each(tab, ["From behind"])
    expect (tab.texts(css(".said")), tab.stored(:session, "inquiry")) == before
  }
}

test "seen from behind, the close-ups of his head still show his face" {
  tab = open_tab("/")
  press_each(tab, ["From behind", "His head droops"])
  expect tab.count(css(".answer .face")) == 3 and tab.count(css("figure .face")) == 0
}

test "both switches outlast Start over, and are as they were left in a new tab" {
  tab = open_tab("/")
  press_each(tab, ["One foot drags", "From behind"])
  tab.type("Brightness", "30")
  press_each(tab, ["Start over"])

  new_tab = open_tab("/")
  expect steps.tally(new_tab) == "14 of 14 in play" and new_tab.value("Brightness") == "30"
  expect new_tab.attribute("From behind", "aria-pressed") == "true"
}
