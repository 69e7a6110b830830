import test_tabs { BrowserTab, css, open_tab }
import ./steps { press_each }

with test_tabs

// Whether the first is farther to the right of the screen than the second.
fn is_right_of(tab: BrowserTab, first: Str, second: Str) -> Bool {
  tab.bounding_box(first).x > tab.bounding_box(second).x
}

// Whether his left is on the screen's right, in each place that shows both of his sides.
fn left_is_on_right(tab: BrowserTab) -> List<Bool> {
  places = ["figure [data-part", "figure [data-string", ".answer:first-child [data-part"]
  places.map(place => is_right_of(tab, css("{place}=left_knee]"), css("{place}=right_knee]")))
    + [is_right_of(tab, css(".side", text: "his left"), css(".side", text: "his right"))]
}

test "seen from behind, the king, his strings, the answers and the labels all change sides" {
  tab = open_tab("/")
  press_each(tab, ["One foot drags"])
  expect left_is_on_right(tab) == [true, true, true, true] and tab.count(css(".face")) == 5
  tab.click("From behind")
  expect left_is_on_right(tab) == [false, false, false, false] and tab.count(css(".face")) == 0
}

test "seen from behind, the close-ups of his head still show his face" {
  tab = open_tab("/")
  press_each(tab, ["From behind", "His head droops"])
  expect tab.count(css(".answer .face")) == 3 and tab.count(css("figure .face")) == 0
}
