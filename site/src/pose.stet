// Where each of the king's joints is, at one moment of a test.
import ./key { Test }
import ./motion { Height }
import ./point { Point, joint }
import ./rig { Fault, String }

const arm_bone = 62.0
const leg_bone = 81.5

// `progress` runs from 0, as he hangs, to 1, when the test's move is complete.
pub data Pose { test: Test, fault: Fault? = none, progress: F64 = 1.0 }

// An arm or a leg. `turn` is how many degrees its hand or foot is turned down.
pub data Limb { root: Point, joint: Point, tip: Point, side: F64, turn: F64 }

pub fn side_of(string: String) -> F64 {
  if string is :right_hand | :right_knee { -1.0 } else { 1.0 }
}

// How high the part on this string is, from -1 for dropped to 1 for raised.
pub fn Pose.lift(self, string: String) -> F64 {
  start = drawn_lift(string, motion.height(:hang, @fault, string))
  end = if @sinks() { start } else { drawn_lift(string, motion.height(@test, @fault, string)) }
  start + (end - start) * @progress
}

// A head that comes halfway up from his chest is level.
fn drawn_lift(string: String, height: Height) -> F64 {
  if string == :head and height == :halfway { 0.0 } else { height.lift }
}

// With no back string to hold his shoulders, lowering his head lowers all of him.
fn Pose.sinks(self) -> Bool {
  @test == :nod and motion.height(@test, @fault, :back) == :dropped
}

pub fn Pose.sag(self) -> F64 {
  if @sinks() { 34.0 * @progress } else { 0.0 }
}

pub fn Pose.neck(self) -> Point { Point(0.0, 306.0 + @sag() - 9.0 * @lift(:head)) }

// A head that has lost its string lolls sideways by this many degrees, where a nod is straight.
pub fn Pose.loll(self) -> F64 {
  if rig.trouble_with(:head, @fault) is none { 0.0 } else { 26.0 * @lift(:head) }
}

pub fn Pose.arm(self, string: String) -> Limb {
  (side, lift) = (side_of(string), @lift(string))
  shoulder = Point(44.0 * side, 328.0 + @sag())
  farthest = if lift < 0.0 { Point(76.0 * side, 446.0) } else { Point(128.0 * side, 280.0) }
  wrist = Point(126.0 * side, 392.0).toward(farthest, lift.abs()).moved(0.0, @sag())
  elbow = joint(shoulder, wrist, arm_bone, -side)
  Limb { root: shoulder, joint: elbow, tip: wrist, side, turn: 5.0 - 70.0 * lift }
}

pub fn Pose.leg(self, string: String) -> Limb {
  (side, lift) = (side_of(string), @lift(string))
  drag = max(-lift, 0.0)
  hip = Point(22.0 * side, 450.0 + @sag())
  farthest = if lift < 0.0 { Point(66.0 * side, 598.0) } else { Point(82.0 * side, 536.0) }
  ankle = Point(28.0 * side, 612.0).toward(farthest, lift.abs())

  // A leg that drags is knock-kneed, and trails on its toe.
  knee = joint(hip, ankle, leg_bone, side * (1.0 - 1.7 * drag))
  Limb { root: hip, joint: knee, tip: ankle, side, turn: 32.0 * lift.abs() }
}
