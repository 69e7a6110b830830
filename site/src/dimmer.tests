// A finger on the dimmer. These read the layout, so they run in Chromium, with its own slider.
import test_tabs { BrowserTab, css, open_blank_tab }

with test_tabs

const slider = "Brightness"

fn open_on_phone(brightness: Int) -> BrowserTab {
  tab = open_blank_tab()
  tab.add_touch_screen()
  tab.resize(390, 700)
  tab.visit("/")
  tab.type(slider, "{brightness}")
  tab
}

// Both the knob and the panel are at this setting.
fn expect_setting(tab: BrowserTab, brightness: Int) {
  expect tab.value(slider) == "{brightness}"
  expect tab.attribute(css(".console"), "style") == "--brightness: {brightness}%;"
}

test "a swipe down from the dimmer's right end leaves it alone, and dragging its knob doesn't" {
  tab = open_on_phone(30)
  box = tab.bounding_box(slider)
  (right, middle) = (box.width - 2.0, box.height / 2.0)
  tab.finger_down(slider, right, middle)
  expect_setting(tab, 30)
  tab.finger_move(slider, right, middle + 200.0)
  expect_setting(tab, 30)
  tab.finger_up()
  expect_setting(tab, 30)
  tab.reload()
  expect_setting(tab, 30)

  tab.finger_down(slider, 7.0, middle)
  tab.finger_move(slider, right, middle)
  tab.finger_up()
  expect_setting(tab, 100)
}
