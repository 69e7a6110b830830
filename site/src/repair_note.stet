// How to mend one fault, and the button that records the repair.
import icons { Icon }
import ./repairs
import ./rig { Fault }
import ./session

// `has_key` is true for the note that M stands for.
pub view RepairNote(fault: Fault, has_key: Bool = false, on.recorded) {
  <div class="repair">
    <ol aria-label="Repair">
      for step in repairs.steps(fault) { <li>{step}</li> }
    </ol>
    <div class="mended">
      <button
        aria-label="I've mended this: {fault.title}"
        on.click={if record(fault) { on.recorded() }}
      >
        <Icon name={icons.check}/>
        "I've mended this"
      </button>
      if has_key {
        <span class="muted for-keyboards">"or press "<kbd>"M"</kbd></span>
      }
    </div>
  </div>
}

// A claim in app.stet makes this a card's only way to change the inquiry.
fn record(fault: Fault) -> Bool {
  claim before session.carry_out(asked) { asked == :record_repair(fault) }

  session.carry_out(:record_repair(fault))
}
