// The drawing beside the question, which acts out each test and then the fault that was found.
import ./demonstration { Demonstration }
import ./portrayal
import ./session

pub view Figure() {
  live pose = portrayal.pose_for(session.current)

  <figure>
    <div class="frame">
      <Demonstration test={@pose.test} fault={@pose.fault} suspects={session.suspects}/>
    </div>
    <figcaption>
      if session.open_test is not none {
        "A sound king does this."
        if not session.suspects.is_empty() { " Lit strings are still suspect." }
      } else if @pose.fault is not none {
        "The ring marks what to mend."
      } else if session.suspects.is_empty() {
        "No string is left to suspect."
      } else {
        "Lit strings are still suspect."
      }
    </figcaption>
  </figure>
}
