// Where each string runs in the drawing.
import ./motion
import ./point { Point }
import ./pose { Pose, side_of }
import ./rig { String }

// The place on the control where a string belongs.
pub fn peg(pose: Pose, string: String) -> Point {
  match string {
    :head => Point(-20.0, 158.0 - 16.0 * pull(pose, :head))
    // The tail rises as the nose falls.
    :back => Point(84.0, 128.0 + 20.0 * pull(pose, :head))
    :left_hand | :right_hand => Point(146.0 * side_of(string), 98.0 - 32.0 * pull(pose, string))
    :left_knee | :right_knee => Point(68.0 * side_of(string), 54.0 - 26.0 * pull(pose, string))
  }
}

fn pull(pose: Pose, string: String) -> F64 { motion.pull(pose.test, string).lift * pose.progress }

// The place on the king where a string is tied.
fn knot(pose: Pose, string: String) -> Point {
  match string {
    :head => {
      angle = pose.loll().to_radians()
      pose.neck().moved(94.0 * angle.sin(), -94.0 * angle.cos())
    }
    :back => Point(18.0, 345.0 + pose.sag())
    :left_hand | :right_hand => pose.arm(string).tip
    :left_knee | :right_knee => pose.leg(string).joint
  }
}

// `flaw` is where to ring what's wrong with it, if anything is.
pub data Thread { path: Text, flaw: Point? }

pub fn thread(pose: Pose, string: String) -> Thread {
  (top, bottom) = (peg(pose, string), knot(pose, string))
  match rig.trouble_with(string, pose.fault) {
    none => Thread { path: line(top, bottom), flaw: none }
    some(:slack) => slack(top, bottom)
    some(:snapped) => snapped(top, bottom)
    some(:crossed) => crossed(pose, string)
  }
}

pub fn line(from: Point, to: Point) -> Text { "M{from.svg()}L{to.svg()}" }

// A flaw is drawn in the clear space between the control and the crown. This gives its top, middle
// and bottom.
fn flawed_stretch(top: Point, bottom: Point) -> (Point, Point, Point) {
  (at_height(top, bottom, 162.0), at_height(top, bottom, 186.0), at_height(top, bottom, 210.0))
}

fn at_height(top: Point, bottom: Point, y: F64) -> Point {
  top.toward(bottom, (y - top.y) / (bottom.y - top.y))
}

fn slack(top: Point, bottom: Point) -> Thread {
  (above, middle, below) = flawed_stretch(top, bottom)
  upper = "C{above.moved(0.0, 14.0).svg()} {middle.moved(34.0, -12.0).svg()} {middle.svg()}"
  lower = "S{below.moved(0.0, -14.0).svg()} {below.svg()}"
  Thread { path: "{line(top, above)}{upper}{lower}L{bottom.svg()}", flaw: middle }
}

fn snapped(top: Point, bottom: Point) -> Thread {
  (above, middle, below) = flawed_stretch(top, bottom)
  upper = "{line(top, above.toward(middle, 0.3))}q0 14-14 12"
  lower = "{line(bottom, below.toward(middle, 0.3))}q0-14 14-12"
  Thread { path: upper + lower, flaw: middle }
}

fn crossed(pose: Pose, string: String) -> Thread {
  other = motion.partner(string)
  (top, bottom) = (peg(pose, other), knot(pose, string))
  Thread {
    path: line(top, bottom),
    flaw: point.crossing((top, bottom), (peg(pose, string), knot(pose, other))),
  }
}
