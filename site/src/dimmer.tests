// The tests of a finger read the layout, so they run in Chromium, with its own slider.
import test_tabs { BrowserTab, css, open_blank_tab, open_tab }

with test_tabs

const slider = "Brightness"

fn open_on_phone(brightness: Int) -> BrowserTab {
  tab = open_blank_tab()
  tab.add_touch_screen()
  tab.resize(390, 700)
  tab.visit("/")
  tab.type(slider, "{brightness}")
  tab
}

// Both the knob and the panel are at this setting.
fn expect_setting(tab: BrowserTab, brightness: Int) {
  expect tab.value(slider) == "{brightness}"
  expect tab.attribute(css(".console"), "style") == "--brightness: {brightness}%;"
}

test "the dimmer sets the brightness" {
  tab = open_tab("/")
  tab.type(slider, "50")
  expect_setting(tab, 50)
}

test "a swipe down from the dimmer's right end leaves it alone, and dragging its knob doesn't" {
  tab = open_on_phone(30)
  box = tab.bounding_box(slider)
  (right, middle) = (box.width - 2.0, box.height / 2.0)
  tab.finger_down(slider, right, middle)
  expect_setting(tab, 30)
  tab.finger_move(slider, right, middle + 200.0)
  expect_setting(tab, 30)
  tab.finger_up()
  expect_setting(tab, 30)
  tab.reload()
  expect_setting(tab, 30)

  tab.finger_down(slider, 7.0, middle)
  tab.finger_move(slider, right, middle)
  tab.finger_up()
  expect_setting(tab, 100)
}

// Where a swipe has got to after each of its moves, from where it landed. The screen ends
// just above the dimmer.
const swipes: [[(F64, F64)]] = [
  [(0.0, 200.0)],
  [(0.0, -32.0)],
  [(0.0, 8.0)],
  [(-4.0, 1.0), (-4.0, 100.0)],
  [(4.0, 1.0), (-10.0, -32.0)],
  [(-40.0, 45.0)],
  [(0.0, 40.0), (-120.0, 40.0)],
]

test "no swipe up or down, from anywhere on the dimmer, moves it even for a moment" {
  set_time_limit(120s)
  brightness = each(30, 65, 100)
  tab = open_on_phone(brightness)
  box = tab.bounding_box(slider)
  saved = tab.stored(:local, "preferences")
  for x in [1.0, 13.0, box.width / 2.0 + 6.0, box.width - 13.0, box.width - 2.0] {
    for swipe in swipes {
      tab.finger_down(slider, x, 30.0)
      expect_setting(tab, brightness)
      for (across, down) in swipe {
        tab.finger_move(slider, x + across, 30.0 + down)
        expect_setting(tab, brightness)
      }

      tab.finger_up()
      expect_setting(tab, brightness)
      expect tab.stored(:local, "preferences") == saved
    }
  }
}

test "a swipe from the track leaves the dimmer alone, even if it sets off sideways" {
  tab = open_on_phone(30)
  x = tab.bounding_box(slider).width - 2.0
  tab.finger_down(slider, x, 20.0)
  tab.finger_move(slider, x - 20.0, 25.0)
  expect_setting(tab, 30)
  tab.finger_move(slider, x - 30.0, 220.0)
  tab.finger_up()
  expect_setting(tab, 30)
}

test "a swipe up from the dimmer still scrolls the page" {
  tab = open_on_phone(30)
  before = tab.bounding_box(slider)
  tab.finger_down(slider, before.width - 2.0, 35.0)
  tab.finger_move(slider, before.width - 2.0, 0.0)
  tab.finger_up()
  expect tab.bounding_box(slider).y < before.y
}

test "a finger drags the knob from wherever it is, to either end and back" {
  (brightness, share) = each((30, 0.0), (65, 0.5), (100, 1.0))
  tab = open_on_phone(brightness)
  tab.resize(each(390, 800), 700)
  width = tab.bounding_box(slider).width
  knob = 7.0 + (width - 14.0) * share
  tab.finger_down(slider, knob, 20.0)
  for (x, setting) in [(width, 100), (0.0, 30), (width, 100), (knob, brightness)] {
    tab.finger_move(slider, x, 24.0)
    expect_setting(tab, setting)
  }
}

test "after a swipe, the mouse, the keys and a screen reader still set the dimmer" {
  tab = open_on_phone(30)
  right = tab.bounding_box(slider).width - 2.0
  tab.finger_down(slider, right, 20.0)
  tab.finger_move(slider, right, 220.0)
  tab.finger_up()
  match each("mouse", "keys", "screen reader") {
    "mouse" => {
      tab.point_at(slider, right, 20.0)
      tab.pointer_down()
      tab.pointer_up()
      expect_setting(tab, 100)
    }
    "keys" => {
      tab.press_in(slider, "right")
      expect_setting(tab, 35)
    }
    else => {
      tab.type(slider, "50")
      expect_setting(tab, 50)
    }
  }
}

test "a second finger on the track isn't taken for a drag of the first, on the knob" {
  tab = open_on_phone(30)
  right = tab.bounding_box(slider).width - 2.0
  tab.finger_down(slider, 7.0, 20.0)
  tab.finger_down(slider, right, 20.0, finger: 2)
  expect_setting(tab, 30)
  tab.finger_up()
  tab.finger_move(slider, right, 220.0, finger: 2)
  tab.finger_up(finger: 2)
  expect_setting(tab, 30)
}
