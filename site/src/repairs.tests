test "no repair sends you to the wrong side or the wrong bar" (fault: Fault) {
  note = steps(fault).join(" ")
  expect note.contains("left") == fault.name.contains("left")
  expect note.contains("right") == fault.name.contains("right")
  expect note.contains("leg bar") == fault.name.contains("knee")
  expect note.contains("hand bar") == fault.name.contains("hand")
  expect note.contains("nose") == fault.name.contains("head")
  expect note.contains("tail") == fault.name.contains("back")
}

test "each repair suits its trouble" (fault: Fault) {
  note = steps(fault).join(" ")
  expect note.contains("Loosen") == (fault.trouble == :slack)
  expect note.contains("new thread") == (fault.trouble == :snapped)
  expect note.contains("end for end") == (fault.trouble == :crossed)
}

test "a new hand string is tied off with his hand back in its place" {
  expect steps(:left_hand_snapped).join(" ").contains("until his hands are level")
}
