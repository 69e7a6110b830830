// What a finger on the dimmer is doing. Only one that takes the knob sideways means to set it.

// These are in pixels. A finger can miss the knob's middle by `reach`, and shake by `tremor`.
const reach = 18.0
const tremor = 10.0

pub type Finger = on_knob(x: F64, y: F64) | dragging | scrolling

pub fn landed_at(x: F64, y: F64, knob_x: F64) -> Finger {
  if (x - knob_x).abs() <= reach { :on_knob(x, y) } else { :scrolling }
}

// The way that it first goes settles what it's doing, until it lifts.
pub fn Finger.moved_to(self, x: F64, y: F64) -> Finger {
  :on_knob(from_x, from_y) = self else return self
  (across, down) = ((x - from_x).abs(), (y - from_y).abs())
  if max(across, down) < tremor { self } else if across > down { :dragging } else { :scrolling }
}
