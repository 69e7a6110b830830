// A short repair note for each fault, in steps that can be followed by feel.
import ./rig { Fault }

pub fn steps(fault: Fault) -> List<Text> {
  match fault {
    :head_slack => shorten("the nose of the control", "he looks straight ahead")
    :head_snapped => restring("the top of his head", "the nose of the control")
    :back_slack => shorten("the tail of the control", "it just takes his weight")
    :back_snapped => restring("the eye between his shoulders", "the tail of the control")
    :left_hand_slack => shorten("the left end of the hand bar", "his hands are level")
    :left_hand_snapped => restring("his left hand", "the left end of the hand bar")
    :right_hand_slack => shorten("the right end of the hand bar", "his hands are level")
    :right_hand_snapped => restring("his right hand", "the right end of the hand bar")
    :hands_crossed => uncross("hand bar")
    :left_knee_slack => shorten("the left end of the leg bar", "his left foot stands flat")
    :left_knee_snapped => restring("his left knee", "the left end of the leg bar")
    :right_knee_slack => shorten("the right end of the leg bar", "his right foot stands flat")
    :right_knee_snapped => restring("his right knee", "the right end of the leg bar")
    :knees_crossed => uncross("leg bar")
  }
}

fn shorten(top: Str, until: Str) -> List<Text> {
  [
    "Loosen the knot at {top}.",
    "With the control level, draw the thread through until {until}.",
    "Tie it off with two half hitches.",
  ]
}

fn restring(bottom: Str, top: Str) -> List<Text> {
  [
    "Cut away both loose ends, so that they can't snag.",
    "Knot new thread to {bottom}, and lead it up to {top}.",
    "With the control level, tie it off just taut.",
  ]
}

fn uncross(bar: Str) -> List<Text> {
  [
    "Lift the {bar} off its peg. Untie nothing.",
    "Turn it end for end. If the strings wind tighter, turn it the other way.",
    "Hang it back once the two strings run apart.",
  ]
}
