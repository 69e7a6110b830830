// The panel's own controls: which side the king is seen from, and the dimmer.
import icons { Icon }
import ./dimmer { Dimmer }
import ./preferences

pub view Switches() {
  <button
    class="ghost"
    aria-pressed={preferences.is_from_behind}
    on.click={preferences.turn_round()}
  >
    <Icon name={icons.eye}/>
    "From behind"
  </button>
  <Dimmer/>
}
