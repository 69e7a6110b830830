import ./rig { String }
import ./walks { see_through, subsets }

table right_verdict(real: Fault?) -> Stage {
  none                                     => :all_clear
  some(:back_slack) or some(:back_snapped) => :tied([:back_slack, :back_snapped])
  some(fault)                              => :found(fault)
}

test "whichever tests are unclear at first, retrying them ends in the right verdict" {
  real = Fault.all.get(each(0..=Fault.all.size))
  for unclear in subsets(Test.all) {
    var inquiry = Inquiry()
    see_through(edit inquiry, real, unclear)
    expect stage_of(inquiry) == right_verdict(real) and not is_unconfirmed(inquiry)
  }
}

test "after any repair, it ends at the fault that he still has, or else he's ready" {
  (mended, real) = (each(Fault.all), Fault.all.get(each(0..=Fault.all.size)))
  for unclear in subsets(Test.all) {
    var inquiry = Inquiry()
    inquiry.record_repair(mended)
    see_through(edit inquiry, real, unclear)
    expect stage_of(inquiry) == if real is none { :ready } else { right_verdict(real) }
    expect not is_unconfirmed(inquiry)
  }
}

test "whichever strings feel fine, he has an all clear just once he has passed for every fault" {
  sets = subsets(String.all)
  (is_mended, felt) = (each(false, true), each(0..sets.size))
  for turn, unclear in subsets(Test.all) {
    var inquiry = Inquiry()

    // The faults take turns at being the mended one, since trying them all would take too long.
    if is_mended {
      inquiry.record_repair(Fault.all[(felt + turn) % Fault.all.size])
    }

    for string in sets[felt] { inquiry.feel(string) }
    see_through(edit inquiry, none, unclear)
    expect stage_of(inquiry) == if is_mended { :ready } else { :all_clear }

    for string in String.all { inquiry.take_back(:string(string)) }
    expect inquiry.suspects().is_empty()
  }
}

test "whichever sound strings feel fine, the key ends in the right verdict" (
  real: Fault?,
  felt: List<String>,
  unclear: List<Test>,
) {
  var inquiry = Inquiry()
  for string in felt {
    if rig.trouble_with(string, real) is none | some(:crossed) { inquiry.feel(string) }
  }

  see_through(edit inquiry, real, unclear)
  expect stage_of(inquiry) == right_verdict(real) and not is_unconfirmed(inquiry)
}
