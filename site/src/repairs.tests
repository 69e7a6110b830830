import ./motion
import ./rig { String }

test "no repair sends you to the wrong side or the wrong bar" (fault: Fault) {
  note = steps(fault).join(" ")
  expect note.contains("left") == fault.name.contains("left")
  expect note.contains("right") == fault.name.contains("right")
  expect note.contains("leg bar") == fault.name.contains("knee")
  expect note.contains("hand bar") == fault.name.contains("hand")
  expect note.contains("nose") == fault.name.contains("head")
  expect note.contains("tail") == fault.name.contains("back")
}

test "each repair suits its trouble" (fault: Fault) {
  note = steps(fault).join(" ")
  expect note.contains("Loosen") == (fault.trouble == :slack)
  expect note.contains("new thread") == (fault.trouble == :snapped)
  expect note.contains("end for end") == (fault.trouble == :crossed)
}

test "a new hand string is tied off with his hand back in its place" {
  expect steps(:left_hand_snapped).join(" ").contains("until his hands are level")
}

// How to tell that a string is the right length, with the control level.
table in_place(string: String) -> Str {
  :head                     => "he looks straight ahead"
  :back                     => "it just takes his weight"
  :left_hand or :right_hand => "his hands are level"
  :left_knee                => "his left foot stands flat"
  :right_knee               => "his right foot stands flat"
}

test "whatever a fault lets drop, its repair draws back into place before tying off" {
  fault = each(Fault.all)
  (before_tying, _) = steps(fault).join(" ").cut_text("Tie it off")
  for string in String.all.filter(it => motion.height(:hang, fault, it) == :dropped) {
    expect before_tying.contains("until {in_place(string)}")
  }
}
