test "a fault's title names its string and its trouble" (fault: Fault) {
  expect fault.name.ends_with(fault.trouble.name)
  expect fault.title.ends_with(fault.trouble.name)
  if fault.strings is [string] {
    expect fault.name.starts_with(string.name)
    expect fault.title.starts_with(string.label)
  }
}
