// How the king moves, worked out from what a slack, snapped or crossed string does to a pull. The
// drawings come from this. It's written apart from the key's table, so that each checks the other.
import ./key { Sign, Test, sign_of, sound_sign }
import ./rig { Fault, String }

pub table Height | lift: F64 {
  dropped        | -1.0
  resting        | 0.0
  halfway        | 0.4
  raised         | 1.0
}

// What a test does to the top of a string.
pub table pull(test: Test, string: String) -> Height {
  :left_step or :both_knees  | :left_knee  => :raised
  :right_step or :both_knees | :right_knee => :raised
  :left_wave or :both_hands  | :left_hand  => :raised
  :right_wave or :both_hands | :right_hand => :raised
  :look_up                   | :head       => :raised
  :nod                       | :head       => :dropped
  _                          | _           => :resting
}

// The string at the other end of the same bar.
pub table partner(string: String) -> String {
  :left_hand     => :right_hand
  :right_hand    => :left_hand
  :left_knee     => :right_knee
  :right_knee    => :left_knee
  :head or :back => string
}

// Where the part of him at the bottom of a string ends up. `fault` is none for a sound king.
pub fn height(test: Test, fault: Fault?, string: String) -> Height {
  match rig.trouble_with(string, fault) {
    none => pull(test, string)
    some(:slack) => if pull(test, string) == :raised { :halfway } else { :dropped }
    some(:snapped) => :dropped
    some(:crossed) => pull(test, partner(string))
  }
}

// A fault to draw as an example of a sign, or none if a sound king shows it.
pub fn example_of(test: Test, sign: Sign) -> Fault? {
  if sign == sound_sign(test) { return none }
  Fault.all.first_where(fault => sign_of(test, fault) == sign)
}

// What someone would say who watched the model do a test. Only the claims below use it.
fn watch(test: Test, fault: Fault?) -> Sign {
  (head, back) = (height(test, fault, :head), height(test, fault, :back))
  (left_hand, right_hand) = (height(test, fault, :left_hand), height(test, fault, :right_hand))
  (left_knee, right_knee) = (height(test, fault, :left_knee), height(test, fault, :right_knee))
  match test {
    :hang => watch_hang(head, left_hand != right_hand, left_knee != right_knee)
    :left_step | :right_step => watch_rock(left_knee, right_knee)
    :left_wave | :right_wave => watch_rock(left_hand, right_hand)
    :both_knees => watch_lift(left_knee, right_knee)
    :both_hands => watch_lift(left_hand, right_hand)
    :nod => watch_nod(height(:hang, fault, :head), back)
    :look_up => watch_chin(head)
  }
}

table watch_hang(head: Height, are_hands_uneven: Bool, are_knees_uneven: Bool) -> Sign {
  :dropped | _    | _    => :head_droops
  _        | true | _    => :hand_low
  _        | _    | true => :foot_drags
  _        | _    | _    => :hangs_true
}

table watch_rock(left: Height, right: Height) -> Sign {
  :raised  | _        => :left_high
  :halfway | _        => :left_little
  _        | :raised  => :right_high
  _        | :halfway => :right_little
  _        | _        => :neither
}

table watch_lift(left: Height, right: Height) -> Sign {
  :raised | :raised => :even
  _       | :raised => :left_lower
  _       | _       => :right_lower
}

table watch_nod(head_before: Height, back: Height) -> Sign {
  :dropped | _        => :already_down
  _        | :dropped => :sinks
  _        | _        => :nods
}

table watch_chin(head: Height) -> Sign {
  :raised  => :looks_up
  :halfway => :looks_ahead
  else     => :stays_down
}

// The key's table agrees with the model, for every test and every fault.
claim every test: Test {
  every fault: Fault { watch(test, fault) == sign_of(test, fault) }
}

// The example of an answer does what that answer says.
claim every test: Test {
  test.signs.all(sign => watch(test, example_of(test, sign)) == sign)
}
