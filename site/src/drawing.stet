// The whole marionette: his control, his strings and the king himself.
import ./key { Test }
import ./king { King }
import ./motion
import ./pose { Pose }
import ./preferences
import ./rig { Fault, String }
import ./threads { line, peg }

type Glow = full | half | out

// A string dims once some of its faults are cleared, and goes out when they all are. It's at full
// glow again once every suspect is on it.
fn glow(string: String, suspects: [Fault]) -> Glow {
  left = suspects.count(fault => fault.strings.has(string))
  possible = Fault.all.count(fault => fault.strings.has(string))
  if left == 0 { :out } else if left == possible or left == suspects.size { :full } else { :half }
}

pub view Drawing(pose: Pose, suspects: [Fault]) {
  live lit = String.all.filter(string => glow(string, suspects) != :out)
  live names = if @lit.is_empty() {
    "none"
  } else {
    @lit.map(string => string.label.lower_ascii()).join(", ")
  }

  <svg
    class="drawing"
    viewBox="-190 0 380 664"
    role="img"
    aria-label="The king. Suspect strings: {@names}."
  >
    <g transform="scale({preferences.mirror} 1)">
      for string in String.all if is_on_far_side(string) {
        <Thread pose={pose} string={string} glow={glow(string, suspects)}/>
      }
      <King pose={pose} lit={@lit} is_from_behind={preferences.is_from_behind}/>
      for string in String.all if not is_on_far_side(string) {
        <Thread pose={pose} string={string} glow={glow(string, suspects)}/>
      }
      <Control pose={pose}/>
    </g>
    <Labels/>
  </svg>
}

fn is_on_far_side(string: String) -> Bool { (string == :back) != preferences.is_from_behind }

// These change sides with the drawing, but their letters mustn't be mirrored.
view Labels() {
  <text x={-114 * preferences.mirror} y="30">"leg bar"</text>
  <text x={-106 * preferences.mirror} y="120">"hand bar"</text>
  <text x={-44 * preferences.mirror} y="146">"nose"</text>
  <text x={114 * preferences.mirror} y="132">"tail"</text>
  <text class="side" x={-110 * preferences.mirror} y="656">"his right"</text>
  <text class="side" x={110 * preferences.mirror} y="656">"his left"</text>
}

view Thread(pose: Pose, string: String, glow: Glow) {
  live thread = threads.thread(pose, string)

  <g data-string={string.name} data-glow={glow.name}>
    <path d={@thread.path}/>
    if @thread.flaw is some(flaw) { <circle class="flaw" cx={flaw.x} cy={flaw.y} r="27"/> }
  </g>
}

view Control(pose: Pose) {
  <g class="control">
    <path class="hook" d="M0 30V22A9 9 0 1 0-9 13"/>
    <Bar path="M0 32V150" is_moved={false}/>
    <Bar path={line(peg(pose, :head), peg(pose, :back))} is_moved={pulls(pose.test, :head)}/>
    for left in [String.left_hand, String.left_knee] {
      right = motion.partner(left)
      <Bar
        path={line(peg(pose, left), peg(pose, right))}
        is_moved={pulls(pose.test, left) or pulls(pose.test, right)}
      />
    }
    for string in String.all if pulls(pose.test, string) {
      <path
        class="arrow"
        data-arrow={string.name}
        d="M0 8V-8M-6-2L0-8L6-2"
        transform="translate({peg(pose, string).moved(0.0, -18.0).svg()}) scale({motion.pull(pose.test, string).lift})"
      />
    }
  </g>
}

fn pulls(test: Test, string: String) -> Bool { motion.pull(test, string) != :resting }

// A narrow dark stroke on a wide one leaves the outline of a dowel.
view Bar(path: Str, is_moved: Bool) {
  <path class="bar" class.moved={is_moved} d={path}/>
  <path class="bar-core" d={path}/>
}
