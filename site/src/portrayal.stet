// What the drawing beside the question shows.
import ./inquiry { Inquiry }
import ./key
import ./pose { Pose }
import ./verdict { open_test, stage_of }

pub fn pose_for(inquiry: Inquiry) -> Pose {
  // The harm to avoid is copying one move, and having what it shows taken for another's answer.
  claim if open_test(inquiry) is some(test) { result.test == test and result.fault is none }

  if open_test(inquiry) is some(test) { return Pose { test } }
  if stage_of(inquiry) is :found(fault) { return Pose { test: key.telltale(fault), fault } }
  Pose { test: :hang }
}
