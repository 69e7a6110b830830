// The panel's own controls: which side the king is seen from, and the dimmer.
import icons { Icon }
import ./preferences

pub view Switches() {
  <button
    class="ghost"
    aria-pressed={preferences.is_from_behind}
    on.click={preferences.turn_round()}
  >
    <Icon name={icons.eye}/>
    "From behind"
  </button>
  <label class="dimmer">
    <Icon name={icons.sun_dim}/>
    <input
      type="range"
      aria-label="Brightness"
      min="30"
      max="100"
      step="5"
      value={preferences.brightness}
      on.input={preferences.set_brightness(value)}
    />
  </label>
}
