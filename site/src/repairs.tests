import ./motion
import ./rig { String }

fn words(fault: Fault) -> List<Text> { steps(fault).map(step => step.text) }

test "no repair sends you to the wrong side or the wrong bar" (fault: Fault) {
  note = words(fault).join(" ")
  expect note.contains("left") == fault.name.contains("left")
  expect note.contains("right") == fault.name.contains("right")
  expect note.contains("leg bar") == fault.name.contains("knee")
  expect note.contains("hand bar") == fault.name.contains("hand")
  expect note.contains("nose") == fault.name.contains("head")
  expect note.contains("tail") == fault.name.contains("back")
}

test "each repair suits its trouble" (fault: Fault) {
  note = words(fault).join(" ")
  expect note.contains("Loosen") == (fault.trouble == :slack)
  expect note.contains("new thread") == (fault.trouble == :snapped)
  expect note.contains("end for end") == (fault.trouble == :crossed)
}

test "a new hand string is tied off with his hand back in its place" {
  expect words(:left_hand_snapped).join(" ").contains("until his hands are level")
}

// How to tell that a string is the right length, with the control level.
table in_place(string: String) -> Str {
  :head                     => "he looks straight ahead"
  :back                     => "it just takes his weight"
  :left_hand or :right_hand => "his hands are level"
  :left_knee                => "his left foot stands flat"
  :right_knee               => "his right foot stands flat"
}

test "whatever a fault lets drop, its repair draws back into place before tying off" {
  fault = each(Fault.all)
  (before_tying, _) = words(fault).join(" ").cut_text("Tie it off")
  for string in String.all.filter(it => motion.height(:hang, fault, it) == :dropped) {
    expect before_tying.contains("until {in_place(string)}")
  }
}

// A string has to be felt from this end, since a crossed one's top is in its partner's place.
table end_on_him(string: String) -> Str {
  :head       => "the top of his head"
  :back       => "the eye between his shoulders"
  :left_hand  => "his left hand"
  :right_hand => "his right hand"
  :left_knee  => "his left knee"
  :right_knee => "his right knee"
}

fn cuts(step: Str) -> Bool {
  step.lower_ascii().replace("cut nothing", "").contains("cut")
}

test "no note cuts a string until it has been felt to be broken" {
  fault = each(Fault.all)
  note = words(fault)
  expect note.any(step => cuts(step)) == (fault.trouble == :snapped)
  for step in note.filter(it => cuts(it)) {
    expect step.starts_with("If it's broken, ")
    expect note[0]
      == "Feel up the string from {end_on_him(fault.strings[0])}. If it's whole, cut nothing."
  }
}

test "a snapped string's note warns of a crossed pair before any cut, if the string has a pair" {
  fault = each(Fault.all.filter(it => it.trouble == :snapped))
  note = words(fault)
  if motion.partner(fault.strings[0]) == fault.strings[0] {
    expect not note.join(" ").contains("cross")
  } else {
    first_cut = note.find_where(step => cuts(step)) else panic("nothing is cut")
    warning = note[..first_cut].join(" ")
    expect warning.contains("A whole string that runs to the wrong end")
    expect warning.contains("means a crossed pair.")
  }
}

fn cards(fault: Fault) -> List<Fault> { steps(fault).filter_map(step => step.card) }

test cards {
  :head_snapped       => [:head_slack]
  :back_snapped       => [:back_slack]
  :left_hand_snapped  => [:hands_crossed, :left_hand_slack]
  :right_hand_snapped => [:hands_crossed, :right_hand_slack]
  :left_knee_snapped  => [:knees_crossed, :left_knee_slack]
  :right_knee_snapped => [:knees_crossed, :right_knee_slack]
}

test "a card is offered only for a whole string, by a step that names its trouble" {
  fault = each(Fault.all)
  for step in steps(fault) {
    expect not step.text.lower_ascii().contains("start over")
    if step.card is some(likelier) {
      expect fault.trouble == :snapped and step.text.contains("whole string")
      expect step.text.contains(likelier.trouble.name)
    }
  }
}
