// Walks the key without the page, for someone who answers rightly but can't tell in some tests.
import ./inquiry { Inquiry, Observation }
import ./key { Test, sign_of, sound_sign }
import ./retry { retries_of }
import ./rig { Fault }
import ./verdict { open_test, stage_of }

pub fn subsets<T: Copy>(items: [T]) -> List<List<T>> {
  var found: List<List<T>> = [[]]
  for item in items { found.append(found.map(subset => subset + [item])) }
  found
}

expect subsets([1, 2, 3]) == [[], [1], [2], [1, 2], [3], [1, 3], [2, 3], [1, 2, 3]]

// `real` is none for a sound king.
pub fn observe(test: Test, real: Fault?, unclear: [Test]) -> Observation {
  sign = if real is some(fault) { sign_of(test, fault) } else { sound_sign(test) }
  Observation { test, seen: if unclear.has(test) { none } else { sign } }
}

// Answers until no test is open. Returns the inquiry as it stood after each answer.
pub fn walk(edit inquiry: Inquiry, real: Fault?, unclear: [Test]) -> ignorable List<Inquiry> {
  var passed = List<Inquiry>()
  while open_test(inquiry) is some(test) {
    inquiry.give(observe(test, real, unclear))
    passed.push(inquiry)
  }

  passed
}

// Walks to the end, and then does every retry, with a clear answer this time.
pub fn see_through(edit inquiry: Inquiry, real: Fault?, unclear: [Test]) {
  walk(edit inquiry, real, unclear)
  while retries_of(inquiry).all().last() is some(test) {
    inquiry.take_back(:test(test))
    expect open_test(inquiry) == test
    inquiry.give(observe(test, real, []))

    // A retry can put out the last lamp, with a felt string's tests still to come. It leads to no
    // other new test.
    if stage_of(inquiry) is :asking(_, :owed) { walk(edit inquiry, real, unclear) }
    expect open_test(inquiry) is none
  }
}
