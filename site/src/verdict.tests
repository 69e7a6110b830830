import ./inquiry { Observation }
import ./retry { retries_of }
import ./rig { String }

// `real` is none for a sound king.
fn truth(test: Test, real: Fault?) -> key.Sign {
  if real is some(fault) { sign_of(test, fault) } else { sound_sign(test) }
}

table right_verdict(real: Fault?) -> Stage {
  none                                     => :all_clear
  some(:back_slack) or some(:back_snapped) => :tied([:back_slack, :back_snapped])
  some(fault)                              => :found(fault)
}

// Answers rightly to the end, and then retries. Each bit of `unclear` says whether one test is
// unclear at first.
fn see_through(edit inquiry: Inquiry, real: Fault?, unclear: Int) {
  while open_test(inquiry) is some(test) {
    is_clear = (unclear >> Int(test)) % 2 == 0
    inquiry.give(Observation { test, seen: if is_clear { truth(test, real) } else { none } })
  }

  while retries_of(inquiry).all().last() is some(test) {
    inquiry.take_back(:test(test))
    expect open_test(inquiry) == test
    inquiry.give(Observation { test, seen: truth(test, real) })
  }
}

test "whichever tests are unclear at first, retrying them ends in the right verdict" {
  real = Fault.all.get(each(0..=Fault.all.size))
  for unclear in 0..(1 << Test.all.size) {
    var inquiry = Inquiry()
    see_through(edit inquiry, real, unclear)
    expect stage_of(inquiry) == right_verdict(real) and not is_unconfirmed(inquiry)
  }
}

test "after any repair, it ends at the fault that he still has, or else he's ready" {
  (mended, real) = (each(Fault.all), Fault.all.get(each(0..=Fault.all.size)))
  for unclear in 0..(1 << Test.all.size) {
    var inquiry = Inquiry()
    inquiry.record_repair(mended)
    see_through(edit inquiry, real, unclear)
    expect stage_of(inquiry) == if real is none { :ready } else { right_verdict(real) }
    expect not is_unconfirmed(inquiry)
  }
}

test "a check that's taken back is open again, even if the other answers clear every fault" {
  var inquiry = Inquiry()
  inquiry.record_repair(:head_slack)
  while open_test(inquiry) is some(test) {
    inquiry.give(Observation { test, seen: sound_sign(test) })
  }

  inquiry.take_back(:test(:look_up))
  expect inquiry.suspects().is_empty()
  expect stage_of(inquiry) == :checking(:look_up) and open_test(inquiry) == :look_up
}

// Each bit of `felt` says whether one string feels fine.
fn feel_each(edit inquiry: Inquiry, felt: Int) {
  for string in String.all {
    if (felt >> Int(string)) % 2 == 1 { inquiry.feel(string) }
  }
}

test "whichever strings feel fine, he has an all clear just once he has passed for every fault" {
  (is_mended, felt) = (each(false, true), each(0..(1 << String.all.size)))
  for unclear in 0..(1 << Test.all.size) {
    var inquiry = Inquiry()
    if is_mended {
      inquiry.record_repair(Fault.all[(felt + unclear) % Fault.all.size])
    }

    feel_each(edit inquiry, felt)
    see_through(edit inquiry, none, unclear)

    // If it took a retry to put out the last lamp, the felt strings' tests are still to come.
    see_through(edit inquiry, none, unclear)
    expect stage_of(inquiry) == if is_mended { :ready } else { :all_clear }

    for string in String.all { inquiry.take_back(:string(string)) }
    expect inquiry.suspects().is_empty()
  }
}

test "whichever sound strings feel fine, the key ends in the right verdict" (
  real: Fault?,
  felt: List<String>,
  unclear: u16,
) {
  var inquiry = Inquiry()
  for string in felt {
    if rig.trouble_with(string, real) is none | some(:crossed) { inquiry.feel(string) }
  }

  // As above, a sound king may have the felt strings' tests to come.
  see_through(edit inquiry, real, unclear)
  if real is none { see_through(edit inquiry, real, unclear) }
  expect stage_of(inquiry) == right_verdict(real) and not is_unconfirmed(inquiry)
}
