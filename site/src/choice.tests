import ./key { look_alike }
import ./walks { observe }

// Follows just the narrowing tests, for someone who can't tell what happens in the `unclear` ones.
fn follow(real: Fault, unclear: [Test]) -> Inquiry {
  var inquiry = Inquiry()
  while next_test(inquiry) is some(test) { inquiry.give(observe(test, real, unclear)) }
  inquiry
}

// The level hang splits the faults into groups of 2, 4, 4 and 4, and the nod into 2, 2 and 10.
expect doubt_left(:hang, Fault.all) == 4 + 16 + 16 + 16
expect doubt_left(:nod, Fault.all) == 4 + 4 + 100
expect next_test(Inquiry()) == some(:hang)

test "every fault is tracked down in three tests or fewer" {
  real = each(Fault.all)
  inquiry = follow(real, [])
  expect inquiry.suspects() == Fault.all.filter(fault => look_alike(fault, real))
  expect inquiry.answers.size <= 3
}

test "a better split comes before an earlier test" {
  asked = follow(:left_knee_slack, [:hang]).answers.map(answer => answer.topic())
  expect asked == [:test(:hang), :test(:both_knees), :test(:left_step)]
}

test "it ends with just the faults that no clear test tells from the real one" (
  real: Fault,
  unclear: List<Test>,
) {
  clear = Test.all.filter(test => not unclear.has(test))
  alike = Fault.all.filter(fault => clear.all(test => sign_of(test, fault) == sign_of(test, real)))
  expect follow(real, unclear).suspects() == alike
}
