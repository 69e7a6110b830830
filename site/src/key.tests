// The proofs know a test and a sign only by name, but the puppeteer has only their words. So these
// follow the words, and compare what they ask for with the model of how he moves.
import ./motion { Height }
import ./rig { String }

// What someone who does as the words say does to the top of a string.
fn pull_asked_for(words: Str, string: String) -> Height {
  match string {
    :head => pull_on_nose(words)
    :back => :resting
    :left_hand => pull_on_bar(words, "hand bar", "left")
    :right_hand => pull_on_bar(words, "hand bar", "right")
    :left_knee => pull_on_bar(words, "leg bar", "left")
    :right_knee => pull_on_bar(words, "leg bar", "right")
  }
}

table pull_on_nose(words: Str) -> Height {
  "Tip the nose of the control up."   => :raised
  "Tip the nose of the control down." => :dropped
  else                                => :resting
}

fn pull_on_bar(words: Str, bar: Str, side: Str) -> Height {
  is_rocked = words == "Rock the {bar}, raising the end on his {side}."
  is_lifted = words == "Lift the whole {bar}, keeping it level."
  if is_rocked or is_lifted { :raised } else { :resting }
}

expect instruction(:hang) == "Hold the control level and still."

test "following a test's instruction pulls just the strings that the key supposes" {
  (test, string) = (each(Test.all), each(String.all))
  expect pull_asked_for(instruction(test), string) == motion.pull(test, string)
}

test "a test's question is about the part of him that it moves" {
  test = each(Test.all)
  words = question(test)
  moved = String.all.filter(string => motion.pull(test, string) != :resting)
  expect words.contains("knee") == (moved.has(:left_knee) or moved.has(:right_knee))
  expect words.contains("hand") == (moved.has(:left_hand) or moved.has(:right_hand))
  expect words.contains("lower") == (moved.size == 2)
  expect words.contains("nod") == (motion.pull(test, :head) == :dropped)
  expect words.contains("chin lift") == (motion.pull(test, :head) == :raised)
  expect words.contains("hangs") == moved.is_empty()
}

test "a test's title is its own" {
  test = each(Test.all)
  expect test.title.lower_ascii().ends_with(test.name.replace("_", " "))
}

fn report(test: Test, fault: Fault) -> Str { sign_of(test, fault).label }

// These were worked out by hand from the stringing plan, and have every sign among them.
test report {
  :hang, :head_slack               => "His head droops"
  :hang, :right_hand_slack         => "One hand hangs low"
  :hang, :left_knee_slack          => "One foot drags"
  :hang, :knees_crossed            => "Nothing, he hangs true"
  :right_step, :knees_crossed      => "His left, all the way"
  :left_step, :left_knee_slack     => "His left, only a little"
  :left_wave, :hands_crossed       => "His right, all the way"
  :right_wave, :right_hand_slack   => "His right, only a little"
  :right_step, :right_knee_snapped => "Neither one"
  :both_knees, :left_knee_snapped  => "His left is lower"
  :both_hands, :right_hand_slack   => "His right is lower"
  :both_hands, :hands_crossed      => "They come up even"
  :nod, :left_knee_slack           => "He nods"
  :nod, :back_snapped              => "He sinks, with no nod"
  :nod, :head_snapped              => "His head was already down"
  :look_up, :back_slack            => "He looks right up"
  :look_up, :head_slack            => "Only as far as level"
  :look_up, :head_snapped          => "It stays on his chest"
}

// Each repair is checked by the test that moves just that string, or the left of a crossed pair.
expect Fault.all.map(telltale) == [
  :look_up, :look_up, :nod, :nod, :left_wave, :left_wave, :right_wave, :right_wave, :left_wave,
  :left_step, :left_step, :right_step, :right_step, :left_step,
]
