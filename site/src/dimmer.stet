// The slider that dims the panel. A finger that only means to scroll mustn't turn it up.
import browser
import icons { Icon }
import ./finger { Finger, landed_at }
import ./preferences { Brightness, brightest, dimmest }

// This is in pixels, as dimmer.css draws it.
const knob_width = 14.0

pub view Dimmer() {
  var held_by: Finger? = none

  // It goes by touch events, since pointer events end as soon as the page starts to scroll.
  fn follow_fingers(handle: EventHandle) {
    touched = browser.event_of(handle)?.as<TouchEvent>() else return
    slider = slider_of(handle)

    // `target_touches` won't do, since it counts the knob's fingers and the track's apart.
    @held_by = match touched.touches.filter(it => it.target == slider) {
      [] => none
      [it] => if @held_by is some(held) {
        held.moved_to(it.client_x, it.client_y)
      } else {
        landed_at(it.client_x, it.client_y, knob_x(slider))
      }
      else => Finger.ignored
    }
  }

  // A browser takes the knob to wherever a finger lands, even to scroll, so it has to be put back.
  fn slide(chosen: Brightness, handle: EventHandle) {
    if @held_by is none | some(:dragging) {
      preferences.set_brightness(chosen)
    } else {
      slider_of(handle).value = "{preferences.brightness}"
    }
  }

  <label class="dimmer">
    <Icon name={icons.sun_dim}/>
    <input
      type="range"
      aria-label="Brightness"
      min={dimmest}
      max={brightest}
      step="5"
      value={preferences.brightness}
      on.input={slide(value, event.handle)}
      on.touchstart={follow_fingers(event.handle)}
      on.touchmove={follow_fingers(event.handle)}
      on.touchend={follow_fingers(event.handle)}
      on.touchcancel={follow_fingers(event.handle)}
      // A very short swipe is taken for a tap, which would come back as a click of the mouse.
      on.pointerdown={if event.touch { event.prevent_default() }}
    />
  </label>
}

fn slider_of(handle: EventHandle) -> HTMLInputElement {
  browser.event_of(handle)?.target?.as<HTMLInputElement>() else panic("it's the slider's event")
}

// Where the middle of the knob is in the window.
fn knob_x(slider: HTMLInputElement) -> F64 {
  box = slider.get_bounding_client_rect()
  share = F64(preferences.brightness - dimmest) / F64(brightest - dimmest)
  box.x + knob_width / 2.0 + (box.width - knob_width) * share
}
