// The king's stringing plan, and all that can go wrong with it. Left and right are always his own.
import json { Json }

// The head and back strings share his weight, so he stays up if either one goes.
pub table String | label: Str   | route: Str {
  head           | "Head"       | "From the nose of the control to the top of his head"
  back           | "Back"       | "From the tail of the control to between his shoulders"
  left_hand      | "Left hand"  | "From the end of the hand bar on his left, down to his left hand"
  right_hand     | "Right hand" | "From the end of the hand bar on his right, down to his right hand"
  left_knee      | "Left knee"  | "From the end of the leg bar on his left, down to his left knee"
  right_knee     | "Right knee" | "From the end of the leg bar on his right, down to his right knee"
}

pub String is Json

pub type Trouble = slack | snapped | crossed

pub table Fault      | trouble: Trouble | strings: [String]         | title: Str {
  head_slack         | :slack           | [:head]                   | "Head string slack"
  head_snapped       | :snapped         | [:head]                   | "Head string snapped"
  back_slack         | :slack           | [:back]                   | "Back string slack"
  back_snapped       | :snapped         | [:back]                   | "Back string snapped"
  left_hand_slack    | :slack           | [:left_hand]              | "Left hand string slack"
  left_hand_snapped  | :snapped         | [:left_hand]              | "Left hand string snapped"
  right_hand_slack   | :slack           | [:right_hand]             | "Right hand string slack"
  right_hand_snapped | :snapped         | [:right_hand]             | "Right hand string snapped"
  hands_crossed      | :crossed         | [:left_hand, :right_hand] | "Hand strings crossed"
  left_knee_slack    | :slack           | [:left_knee]              | "Left knee string slack"
  left_knee_snapped  | :snapped         | [:left_knee]              | "Left knee string snapped"
  right_knee_slack   | :slack           | [:right_knee]             | "Right knee string slack"
  right_knee_snapped | :snapped         | [:right_knee]             | "Right knee string snapped"
  knees_crossed      | :crossed         | [:left_knee, :right_knee] | "Knee strings crossed"
}

pub Fault is Json

// Any string can go slack, and any can snap.
claim every string: String {
  Fault.all.any(fault => fault.trouble == :slack and fault.strings.has(string))
    and Fault.all.any(fault => fault.trouble == :snapped and fault.strings.has(string))
}

// What a fault has done to one string. `fault` is none for a sound king.
pub fn trouble_with(string: String, fault: Fault?) -> Trouble? {
  if fault is some(real) and real.strings.has(string) { real.trouble } else { none }
}
