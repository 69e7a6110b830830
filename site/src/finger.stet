// What a finger on the dimmer is doing. Only one that takes the knob sideways means to set it.

// These are in pixels. A finger can miss the knob's middle by `reach`, and shake by `tremor`.
const reach = 18.0
const tremor = 10.0

// A finger is ignored if it lands off the knob, first goes up or down, or is joined by another.
pub type Finger = on_knob(x: F64, y: F64) | dragging | ignored

pub fn landed_at(x: F64, y: F64, knob_x: F64) -> Finger {
  if (x - knob_x).abs() <= reach { :on_knob(x, y) } else { :ignored }
}

// The way that it first goes settles what it's doing, until it lifts.
pub fn Finger.moved_to(self, x: F64, y: F64) -> Finger {
  :on_knob(from_x, from_y) = self else return self
  (across, down) = ((x - from_x).abs(), (y - from_y).abs())
  if max(across, down) < tremor { self } else if across > down { :dragging } else { :ignored }
}
