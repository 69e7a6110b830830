// The panel's own controls: which side the king is seen from, and the dimmer.
import browser
import icons { Icon }
import ./finger { Finger, landed_at }
import ./preferences { Brightness }

// This is in pixels, as switches.css draws it.
const knob_width = 14.0

pub view Switches() {
  <button
    class="ghost"
    aria-pressed={preferences.is_from_behind}
    on.click={preferences.turn_round()}
  >
    <Icon name={icons.eye}/>
    "From behind"
  </button>
  <Dimmer/>
}

view Dimmer() {
  var held_by: Finger? = none

  // It goes by touch events, since pointer events end as soon as the page starts to scroll.
  fn follow_fingers(handle: EventHandle) {
    touched = browser.event_of(handle)?.as<TouchEvent>() else return
    slider = slider_of(handle)

    // `target_touches` won't do, since it counts the knob's fingers and the track's apart.
    @held_by = match touched.touches.filter(it => it.target == slider) {
      [] => none
      [it] => if @held_by is some(held) {
        held.moved_to(it.client_x, it.client_y)
      } else {
        landed_at(it.client_x, it.client_y, knob_x(slider))
      }
      else => Finger.scrolling
    }
  }

  // A browser takes the knob to wherever a finger lands, even to scroll, so it has to be put back.
  fn slide(chosen: Brightness, handle: EventHandle) {
    if @held_by is none | some(:dragging) {
      preferences.set_brightness(chosen)
    } else {
      slider_of(handle).value = "{preferences.brightness}"
    }
  }

  <label class="dimmer">
    <Icon name={icons.sun_dim}/>
    <input
      type="range"
      aria-label="Brightness"
      min="30"
      max="100"
      step="5"
      value={preferences.brightness}
      on.input={slide(value, event.handle)}
      on.touchstart={follow_fingers(event.handle)}
      on.touchmove={follow_fingers(event.handle)}
      on.touchend={follow_fingers(event.handle)}
      on.touchcancel={follow_fingers(event.handle)}
      // A very short swipe is taken for a tap, which would come back as a click of the mouse.
      on.pointerdown={if event.touch { event.prevent_default() }}
    />
  </label>
}

fn slider_of(handle: EventHandle) -> HTMLInputElement {
  browser.event_of(handle)?.target?.as<HTMLInputElement>() else panic("it's the slider's event")
}

// Where the middle of the knob is in the window.
fn knob_x(slider: HTMLInputElement) -> F64 {
  box = slider.get_bounding_client_rect()
  share = F64(preferences.brightness - 30) / 70.0
  box.x + knob_width / 2.0 + (box.width - knob_width) * share
}
