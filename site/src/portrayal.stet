// What the drawing beside the question shows.
import ./inquiry { Inquiry }
import ./key
import ./pose { Pose }
import ./rig { Fault }
import ./verdict { is_unconfirmed, open_test, stage_of }

pub fn pose_for(inquiry: Inquiry) -> Pose {
  // The harm to avoid is copying one move, and having what it shows taken for another's answer.
  claim if open_test(inquiry) is some(test) { result.test == test and result.fault is none }

  // A fault is ringed for mending exactly when it's the last one left and it has shown itself.
  claim every fault: Fault {
    (result.fault == fault) == (stage_of(inquiry) == :found(fault) and not is_unconfirmed(inquiry))
  }

  if open_test(inquiry) is some(test) { return Pose { test } }
  if stage_of(inquiry) is :found(fault) and not is_unconfirmed(inquiry) {
    return Pose { test: key.telltale(fault), fault }
  }

  Pose { test: :hang }
}
