// What the drawing beside the question shows.
import ./inquiry { Inquiry }
import ./key
import ./pose { Pose }
import ./verdict { open_test, stage_of }

pub fn pose_for(inquiry: Inquiry) -> Pose {
  // The harm to avoid is copying one move, and having what it shows taken for another's answer.
  claim if open_test(inquiry) is some(test) { result.test == test and result.fault is none }

  match stage_of(inquiry) {
    :asking(test) => Pose { test }
    :found(fault) => Pose { test: key.telltale(fault), fault }
    :tied(_) | :all_clear | :no_fit => Pose { test: :hang }
  }
}
