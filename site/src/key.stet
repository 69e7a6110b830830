// The key itself: the tests, and what each fault makes the king do in each of them.
import json { Json }
import ./rig { Fault }

// Something that the puppeteer can see.
pub table Sign | label: Str {
  head_droops  | "His head droops"
  hand_low     | "One hand hangs low"
  foot_drags   | "One foot drags"
  hangs_true   | "Nothing, he hangs true"
  left_high    | "His left, all the way"
  left_little  | "His left, only a little"
  right_high   | "His right, all the way"
  right_little | "His right, only a little"
  neither      | "Neither one"
  left_lower   | "His left is lower"
  right_lower  | "His right is lower"
  even         | "They come up even"
  nods         | "He nods"
  sinks        | "He sinks, with no nod"
  already_down | "His head was already down"
  looks_up     | "He looks right up"
  looks_ahead  | "Only as far as level"
  stays_down   | "It stays on his chest"
}

pub table Test | title: Str   | signs: [Sign] {
  hang         | "Level hang" | [:head_droops, :hand_low, :foot_drags, :hangs_true]
  left_step    | "Left step"  | [:left_high, :left_little, :right_high, :neither]
  right_step   | "Right step" | [:right_high, :right_little, :left_high, :neither]
  both_knees   | "Both knees" | [:even, :left_lower, :right_lower]
  left_wave    | "Left wave"  | [:left_high, :left_little, :right_high, :neither]
  right_wave   | "Right wave" | [:right_high, :right_little, :left_high, :neither]
  both_hands   | "Both hands" | [:even, :left_lower, :right_lower]
  nod          | "Nod"        | [:nods, :sinks, :already_down]
  look_up      | "Look up"    | [:looks_up, :looks_ahead, :stays_down]
}

pub Sign is Json
pub Test is Json

pub table instruction(test: Test) -> Str {
  :hang       => "Hold the control level and still."
  :left_step  => "Rock the leg bar, raising the end on his left."
  :right_step => "Rock the leg bar, raising the end on his right."
  :both_knees => "Lift the whole leg bar, keeping it level."
  :left_wave  => "Rock the hand bar, raising the end on his left."
  :right_wave => "Rock the hand bar, raising the end on his right."
  :both_hands => "Lift the whole hand bar, keeping it level."
  :nod        => "Tip the nose of the control down."
  :look_up    => "Tip the nose of the control up."
}

pub table question(test: Test) -> Str {
  :hang                     => "What hangs wrong?"
  :left_step or :right_step => "Which knee lifts?"
  :both_knees               => "Is one knee lower?"
  :left_wave or :right_wave => "Which hand lifts?"
  :both_hands               => "Is one hand lower?"
  :nod                      => "Does he nod?"
  :look_up                  => "How far does his chin lift?"
}

// What a test shows when nothing is wrong.
pub table sound_sign(test: Test) -> Sign {
  :hang                      => :hangs_true
  :left_step or :left_wave   => :left_high
  :right_step or :right_wave => :right_high
  :both_knees or :both_hands => :even
  :nod                       => :nods
  :look_up                   => :looks_up
}

// What a test shows when the king has this fault and no other.
pub table sign_of(test: Test, fault: Fault) -> Sign {
  :hang       | :head_slack or :head_snapped             => :head_droops
  :hang       | :left_hand_slack or :left_hand_snapped   => :hand_low
  :hang       | :right_hand_slack or :right_hand_snapped => :hand_low
  :hang       | :left_knee_slack or :left_knee_snapped   => :foot_drags
  :hang       | :right_knee_slack or :right_knee_snapped => :foot_drags
  :left_step  | :left_knee_slack                         => :left_little
  :left_step  | :left_knee_snapped                       => :neither
  :left_step  | :knees_crossed                           => :right_high
  :right_step | :right_knee_slack                        => :right_little
  :right_step | :right_knee_snapped                      => :neither
  :right_step | :knees_crossed                           => :left_high
  :both_knees | :left_knee_slack or :left_knee_snapped   => :left_lower
  :both_knees | :right_knee_slack or :right_knee_snapped => :right_lower
  :left_wave  | :left_hand_slack                         => :left_little
  :left_wave  | :left_hand_snapped                       => :neither
  :left_wave  | :hands_crossed                           => :right_high
  :right_wave | :right_hand_slack                        => :right_little
  :right_wave | :right_hand_snapped                      => :neither
  :right_wave | :hands_crossed                           => :left_high
  :both_hands | :left_hand_slack or :left_hand_snapped   => :left_lower
  :both_hands | :right_hand_slack or :right_hand_snapped => :right_lower
  :nod        | :back_slack or :back_snapped             => :sinks
  :nod        | :head_slack or :head_snapped             => :already_down
  :look_up    | :head_slack                              => :looks_ahead
  :look_up    | :head_snapped                            => :stays_down
  _           | _                                        => sound_sign(test)
}

// The test would tell a king with this fault from a sound one. Claims say it this way, and code
// uses `shows`, so that one slip can't change both.
pub spec fn would_show(test: Test, fault: Fault) -> Bool {
  sign_of(test, fault) != sound_sign(test)
}

pub fn Test.shows(self, fault: Fault) -> Bool {
  claim result == would_show(self, fault)

  sign_of(self, fault) != sound_sign(self)
}

// Whatever is wrong with him, what he does is among the answers on offer.
claim every test: Test {
  every fault: Fault { test.signs.has(sign_of(test, fault)) }
}

// So is what he does when nothing is wrong.
claim every test: Test { test.signs.has(sound_sign(test)) }

// No answer is on offer that no fault would give.
claim every test: Test {
  test.signs.all(sign => Fault.all.any(fault => sign_of(test, fault) == sign))
}

// Every fault shows itself in some test.
claim every fault: Fault {
  any test: Test { would_show(test, fault) }
}

pub fn look_alike(a: Fault, b: Fault) -> Bool {
  Test.all.all(test => sign_of(test, a) == sign_of(test, b))
}

// The tail of the control moves too little to take up any slack, so a slack back string acts just
// like a snapped one. The tests tell every other pair apart.
claim every a: Fault {
  every b: Fault {
    look_alike(a, b) == (a == b or (a.strings.has(:back) and b.strings.has(:back)))
  }
}

// The test in which a fault stands out best, since the fewest others give the same sign.
pub fn telltale(fault: Fault) -> Test {
  claim would_show(result, fault)

  showing = Test.all.filter(test => test.shows(fault))
  showing.min_by(test => Fault.all.count(other => sign_of(test, other) == sign_of(test, fault)))
    else panic("every fault shows in some test")
}

// That test checks a repair, so it also has to show a new string that's slack or crossed.
pub proof fn a_telltale_shows_a_botched_repair() {
  claim every mended: Fault {
    every botched: Fault {
      if mended.strings.all(string => botched.strings.has(string)) {
        would_show(telltale(mended), botched)
      }
    }
  }
}
