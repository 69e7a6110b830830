// The drawing beside the question, which acts out each test and then the fault that was found.
import ./demonstration { Demonstration }
import ./portrayal
import ./session

pub view Figure() {
  live pose = portrayal.pose_for(session.current)

  <figure>
    <div class="frame">
      <Demonstration test={@pose.test} fault={@pose.fault} suspects={session.suspects}/>
    </div>
    <figcaption>
      match session.stage {
        :asking(_) => "A sound king does this. Lit strings are still suspect."
        :found(_) => "The ring marks what to mend."
        :tied(_) => "The fault is in what's still lit."
        :all_clear | :no_fit => "No string is left to suspect."
      }
    </figcaption>
  </figure>
}
