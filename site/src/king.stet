// The line drawing of the king, without his strings.
import ./point { Point }
import ./pose { Limb, Pose }
import ./rig { String }

// Each part of him is dim unless its string is among those that are `lit`.
pub view King(pose: Pose, lit: [String], is_from_behind: Bool) {
  <g class="king">
    <path class="floor" d="M-130 630H130"/>
    <g class="cloak" transform="translate(0 {pose.sag()})">
      <path d="M-44 324Q-70 430-86 566Q0 590 86 566Q70 430 44 324Z"/>
      <path d="M-84 550Q0 574 84 550M-54 470L-62 556M54 470L62 556"/>
    </g>
    for string in [String.left_knee, String.right_knee] {
      <g data-part={string.name} class.lit={lit.has(string)}><Leg limb={pose.leg(string)}/></g>
    }
    <g data-part="back" class.lit={lit.has(:back)} transform="translate(0 {pose.sag()})">
      <Body is_from_behind={is_from_behind}/>
    </g>
    for string in [String.left_hand, String.right_hand] {
      <g data-part={string.name} class.lit={lit.has(string)}><Arm limb={pose.arm(string)}/></g>
    }
    <g
      data-part="head"
      class.lit={lit.has(:head)}
      transform="translate({pose.neck().svg()}) rotate({pose.loll()})"
    >
      <Head lift={pose.lift(:head)} is_from_behind={is_from_behind}/>
    </g>
  </g>
}

view Body(is_from_behind: Bool) {
  <path d="M-8 292V320H8V292"/>
  <path d="M-42 322Q0 306 42 322Q42 372 30 406L50 464Q0 480-50 464L-30 406Q-42 372-42 322Z"/>
  <path d="M-31 402Q0 408 31 402L33 415Q0 421-33 415Z"/>
  <path d="M-42 322Q0 306 42 322Q34 354 0 356Q-34 354-42 322Z"/>
  <path class="trim" d="M-46 453Q0 468 46 453M-16 420L-23 459M16 420L23 459M0 422V460"/>
  <path class="trim" d="M-29 327v5M-20 338v5M29 327v5M20 338v5"/>
  if not is_from_behind { <path d="M-7 403H7V420H-7ZM0 368L8 379L0 390L-8 379Z"/> }
}

// It's drawn from the neck.
view Head(lift: F64, is_from_behind: Bool) {
  <path d="M-26-58Q-42-40-35-22Q-40-10-26-10H26Q40-10 35-22Q42-40 26-58Z"/>
  if is_from_behind {
    <path d="M-18-48Q-26-32-19-16M-6-48Q-10-32-6-16M6-48Q10-32 6-16M18-48Q26-32 19-16"/>
  } else {
    <Face lift={lift}/>
  }
  <g transform="translate(0 {-5.0 * lift})">
    <path d="M-27-56L-34-88L-16-74L0-94L16-74L34-88L27-56Q0 {-54.0 - 12.0 * lift} -27-56Z"/>
    <circle cx="-35" cy="-91" r="3"/>
    <circle cx="35" cy="-91" r="3"/>
    <circle cy="-97" r="3"/>
    <path class="trim" d="M0-78L4-72L0-66L-4-72Z"/>
  </g>
}

// It slides over his head as he looks up or down.
view Face(lift: F64) {
  <ellipse cy="-35" rx="27" ry="33"/>
  <g class="face" transform="translate(0 {-9.0 * lift})">
    <path d="M-23-22Q-23 8 0 26Q23 8 23-22Q12-14 0-19Q-12-14-23-22Z"/>
    <path d="M0-23Q-9-27-15-21Q-20-17-25-22Q-21-8-8-14L0-18L8-14Q21-8 25-22Q20-17 15-21Q9-27 0-23Z"/>
    <path class="trim" d="M-1-41L-4-28H3M-4-8Q0-6 4-8M0 1V16M-9-1L-6 10M9-1L6 10"/>
    if lift < -0.5 {
      <path d="M-16-40Q-11-35-6-40M16-40Q11-35 6-40"/>
    } else {
      <circle cx="-11" cy="-39" r="1.8"/>
      <circle cx="11" cy="-39" r="1.8"/>
      <path class="trim" d="M-18-44Q-13-49-6-47M18-44Q13-49 6-47"/>
    }
  </g>
}

view Arm(limb: Limb) {
  <Bones limb={limb} width={9.0}>
    <path d="M2-5L10-8Q13-17 18-14L17-7Q32-8 32-1Q31 8 16 8Q7 8 2 5Z"/>
  </Bones>
  <circle cx={limb.root.x} cy={limb.root.y} r="10"/>
}

view Leg(limb: Limb) {
  <Bones limb={limb} width={12.0}>
    <path d="M-7 2L-10 17H26Q42 16 42 2Q34 10 22 8Q12 6 7 1Z"/>
  </Bones>
}

// The children are the hand or the foot, drawn as his left one from the wrist or the ankle.
view Bones(limb: Limb, width: F64, children: view()) {
  <path d={bone(limb.root, limb.joint, width)}/>
  <path d={bone(limb.joint, limb.tip, width * 0.8)}/>
  <g transform="translate({limb.tip.svg()}) scale({limb.side} 1) rotate({limb.turn})">children()</g>
  <circle class="joint" cx={limb.joint.x} cy={limb.joint.y} r={width * 0.85}/>
  <circle class="tip" cx={limb.tip.x} cy={limb.tip.y} r={width * 0.58}/>
}

// The outline of a tapering piece of wood.
fn bone(from: Point, to: Point, width: F64) -> Text {
  scale = width / from.distance_to(to)
  (x, y) = ((to.y - from.y) * scale, (from.x - to.x) * scale)
  corners = [
    from.moved(x, y),
    to.moved(0.7 * x, 0.7 * y),
    to.moved(-0.7 * x, -0.7 * y),
    from.moved(-x, -y),
  ]
  "M{corners.map(corner => corner.svg()).join("L")}Z"
}
