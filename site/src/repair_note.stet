// How to mend one fault, and the button that records the repair.
import icons { Icon }
import ./fault_card
import ./repairs
import ./rig { Fault }
import ./session

// `has_key` is true for the note that M stands for.
pub view RepairNote(fault: Fault, has_key: Bool = false) {
  <div class="repair">
    <ol aria-label="Repair">
      for place, step in repairs.steps(fault) key place {
        <li>
          <p>{step.text}</p>
          if step.card is some(likelier) {
            <button class="offer" aria-haspopup="dialog" on.click={fault_card.open(likelier)}>
              {likelier.title}
              <Icon name={icons.chevron_right}/>
            </button>
          }
        </li>
      }
    </ol>
    <div class="mended">
      <button
        aria-label="I've mended this: {fault.title}"
        on.click={if record(fault) { fault_card.close() }}
      >
        <Icon name={icons.check}/>
        "I've mended this"
      </button>
      if has_key {
        <span class="muted for-keyboards">"or press "<kbd>"M"</kbd></span>
      }
    </div>
  </div>
}

// A claim in app.stet makes this a note's only way to change the inquiry.
fn record(fault: Fault) -> Bool { session.tap(:record_repair(fault)) }
