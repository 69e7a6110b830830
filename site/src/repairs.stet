// A short repair note for each fault, in steps that can be followed by feel.
import ./rig { Fault, String, Trouble }

// `card` is a likelier fault, whose card the step offers.
pub data Step { text: Text, card: Fault? }

fn Step.new(text: Str, card: Fault? = none) -> Step { Step { text, card } }

pub fn steps(fault: Fault) -> List<Step> {
  match fault {
    :head_slack => shorten(:head)
    :head_snapped => restring(:head, "the top of his head")
    :back_slack => shorten(:back)
    :back_snapped => restring(:back, "the eye between his shoulders")
    :left_hand_slack => shorten(:left_hand)
    :left_hand_snapped => restring(:left_hand, "his left hand")
    :right_hand_slack => shorten(:right_hand)
    :right_hand_snapped => restring(:right_hand, "his right hand")
    :hands_crossed => uncross("hand bar")
    :left_knee_slack => shorten(:left_knee)
    :left_knee_snapped => restring(:left_knee, "his left knee")
    :right_knee_slack => shorten(:right_knee)
    :right_knee_snapped => restring(:right_knee, "his right knee")
    :knees_crossed => uncross("leg bar")
  }
}

table top_of(string: String) -> Str {
  :head       => "the nose of the control"
  :back       => "the tail of the control"
  :left_hand  => "the end of the hand bar on his left"
  :right_hand => "the end of the hand bar on his right"
  :left_knee  => "the end of the leg bar on his left"
  :right_knee => "the end of the leg bar on his right"
}

// Where a string ends up if its pair is crossed.
table wrong_top_of(string: String) -> Str? {
  :head or :back => none
  :left_hand     => "the wrong end of the hand bar, not the end on his left"
  :right_hand    => "the wrong end of the hand bar, not the end on his right"
  :left_knee     => "the wrong end of the leg bar, not the end on his left"
  :right_knee    => "the wrong end of the leg bar, not the end on his right"
}

table sign_of_right_length(string: String) -> Str {
  :head                     => "he looks straight ahead"
  :back                     => "it just takes his weight"
  :left_hand or :right_hand => "his hands are level"
  :left_knee                => "his left foot stands flat"
  :right_knee               => "his right foot stands flat"
}

fn shorten(string: String) -> List<Step> {
  [Step("Loosen the knot at {top_of(string)}.")] + set_length(string)
}

fn restring(string: String, bottom: Str) -> List<Step> {
  // Two faults at once can look like this one, so the string may be whole.
  var note: List<Step> = [Step("Feel up the string from {bottom}. If it's whole, cut nothing.")]
  if wrong_top_of(string) is some(top) {
    note.push(
      Step(
        "A whole string that runs to {top}, means a crossed pair.",
        card: fault_of(string, :crossed),
      )
    )
  }

  which = if wrong_top_of(string) is none { "A" } else { "Any other" }
  note.push(Step("{which} whole string is more likely slack.", card: fault_of(string, :slack)))
  note.push(Step("If it's broken, cut away both loose ends, so that they can't snag."))
  note.push(Step("Knot new thread to {bottom}, and lead it up to {top_of(string)}."))
  note + set_length(string)
}

fn fault_of(string: String, trouble: Trouble) -> Fault? {
  Fault.all.first_where(fault => fault.trouble == trouble and fault.strings.has(string))
}

fn set_length(string: String) -> List<Step> {
  [
    Step("With the control level, draw the thread through until {sign_of_right_length(string)}."),
    Step("Tie it off with two half hitches."),
  ]
}

fn uncross(bar: Str) -> List<Step> {
  [
    Step("Lift the {bar} off its peg. Untie nothing."),
    Step("Turn it end for end. If the strings wind tighter, turn it the other way."),
    Step("Hang it back once the two strings run apart."),
  ]
}
