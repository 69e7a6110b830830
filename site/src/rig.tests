import ./key
import ./repairs

test "a fault's title names its string and its trouble" (fault: Fault) {
  expect fault.name.ends_with(fault.trouble.name)
  expect fault.title.ends_with(fault.trouble.name)
  if fault.strings is [string] {
    expect fault.name.starts_with(string.name)
    expect fault.title.starts_with(string.label)
  }
}

test "a string's route names its own side, bar and limb" {
  string = each(String.all)
  for word in ["left", "right", "hand", "knee", "head"] {
    expect string.route.contains(word) == string.name.contains(word)
  }

  expect string.route.contains("leg bar") == string.name.contains("knee")
  expect string.route.contains("nose") == (string == :head)
  expect string.route.contains("tail") == (string == :back)
}

// All the words that send a hand somewhere, in a test, a repair, a repair's check or a card.
fn directions() -> List<Text> {
  key.Test.all.map(test => "{key.instruction(test)} {key.question(test)}")
    + Fault.all.flat_map(fault => repairs.steps(fault).map(step => step.text))
    + String.all.map(string => "{string.route}")
}

test "wherever a direction names a side, it says that the side is his" {
  words = each(directions()).lower_ascii()
  for side in ["left", "right"] { expect not words.replace("his {side}", "").contains(side) }
}
