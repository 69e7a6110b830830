// Acts out a test a few times and then holds still, so that nothing goes on moving in the wings.
import ./drawing { Drawing }
import ./key { Test }
import ./pose { Pose }
import ./rig { Fault }

// A stroke is a move one way. There's an odd number, so that he ends with the move complete.
const strokes = 5.0
const stroke_ms = 900.0

pub view Demonstration(test: Test, fault: Fault?, suspects: [Fault]) {
  var progress = 1.0

  task perform {
    restart on test, fault

    @progress = 1.0
    if test == :hang or Window.matches_media("(prefers-reduced-motion: reduce)") { return }
    @progress = 0.0
    start = await Window.next_frame()
    var done = 0.0
    while done < strokes {
      now = await Window.next_frame()
      done = min((now - start) / stroke_ms, strokes)
      @progress = (1.0 - (done * 180.0).to_radians().cos()) / 2.0
    }
  }

  <Drawing pose={Pose { test, fault, progress: @progress }} suspects={suspects}/>
}
