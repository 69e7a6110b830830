test "a fault's title names its string and its trouble" (fault: Fault) {
  expect fault.name.ends_with(fault.trouble.name)
  expect fault.title.ends_with(fault.trouble.name)
  if fault.strings is [string] {
    expect fault.name.starts_with(string.name)
    expect fault.title.starts_with(string.label)
  }
}

test "a string's route names its own side, bar and limb" {
  string = each(String.all)
  for word in ["left", "right", "hand", "knee", "head"] {
    expect string.route.contains(word) == string.name.contains(word)
  }

  expect string.route.contains("leg bar") == string.name.contains("knee")
  expect string.route.contains("nose") == (string == :head)
  expect string.route.contains("tail") == (string == :back)
}
