// A short repair note for each fault, in steps that can be followed by feel.
import ./rig { Fault, String }

pub fn steps(fault: Fault) -> List<Text> {
  match fault {
    :head_slack => shorten(:head)
    :head_snapped => restring(:head, "the top of his head")
    :back_slack => shorten(:back)
    :back_snapped => restring(:back, "the eye between his shoulders")
    :left_hand_slack => shorten(:left_hand)
    :left_hand_snapped => restring(:left_hand, "his left hand")
    :right_hand_slack => shorten(:right_hand)
    :right_hand_snapped => restring(:right_hand, "his right hand")
    :hands_crossed => uncross("hand bar")
    :left_knee_slack => shorten(:left_knee)
    :left_knee_snapped => restring(:left_knee, "his left knee")
    :right_knee_slack => shorten(:right_knee)
    :right_knee_snapped => restring(:right_knee, "his right knee")
    :knees_crossed => uncross("leg bar")
  }
}

table top_of(string: String) -> Str {
  :head       => "the nose of the control"
  :back       => "the tail of the control"
  :left_hand  => "the end of the hand bar on his left"
  :right_hand => "the end of the hand bar on his right"
  :left_knee  => "the end of the leg bar on his left"
  :right_knee => "the end of the leg bar on his right"
}

// Where a string ends up if its pair is crossed.
table wrong_top_of(string: String) -> Str? {
  :head or :back => none
  :left_hand     => "the wrong end of the hand bar, not the end on his left"
  :right_hand    => "the wrong end of the hand bar, not the end on his right"
  :left_knee     => "the wrong end of the leg bar, not the end on his left"
  :right_knee    => "the wrong end of the leg bar, not the end on his right"
}

table sign_of_right_length(string: String) -> Str {
  :head                     => "he looks straight ahead"
  :back                     => "it just takes his weight"
  :left_hand or :right_hand => "his hands are level"
  :left_knee                => "his left foot stands flat"
  :right_knee               => "his right foot stands flat"
}

fn shorten(string: String) -> List<Text> {
  ["Loosen the knot at {top_of(string)}."] + set_length(string)
}

fn restring(string: String, bottom: Str) -> List<Text> {
  // Two faults at once can look like this one, so the string may be whole.
  var note: List<Text> = ["Feel up the string from {bottom}. If it's whole, cut nothing."]
  if wrong_top_of(string) is some(top) {
    note.push(
      "A whole string that runs to {top}, means a crossed pair. Uncross it, then start over."
    )
  }

  note.push("If it's broken, cut away both loose ends, so that they can't snag.")
  note.push("Knot new thread to {bottom}, and lead it up to {top_of(string)}.")
  note + set_length(string)
}

fn set_length(string: String) -> List<Text> {
  [
    "With the control level, draw the thread through until {sign_of_right_length(string)}.",
    "Tie it off with two half hitches.",
  ]
}

fn uncross(bar: Str) -> List<Text> {
  [
    "Lift the {bar} off its peg. Untie nothing.",
    "Turn it end for end. If the strings wind tighter, turn it the other way.",
    "Hang it back once the two strings run apart.",
  ]
}
