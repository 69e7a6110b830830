// The answers since the last repair, any of which can be taken back, and tonight's repairs.
import icons { Icon }
import ./inquiry { Answer }
import ./repair_status { Status, status_of }
import ./rig { Fault }
import ./session

pub view History() {
  <div class="history" tabindex="-1">
    <div class="heading">
      <h3 class="legend">"Your answers"</h3>
      if not session.current.is_fresh() {
        <button class="ghost" on.click={session.tap(:start_over)}>
          <Icon name={icons.rotate_ccw}/>
          "Start over"
        </button>
      }
    </div>
    if session.current.answers.is_empty() {
      <p class="muted">
        "None yet. Hang him up with his feet just on the floor. Left and right are always his own."
      </p>
    }
    <ol>
      for answer in session.current.answers key answer.topic() { <Entry answer={answer}/> }
    </ol>
    if not session.current.answers.is_empty() { <KeyHint/> }
    if not session.current.repairs.is_empty() { <Repairs/> }
  </div>
}

view Entry(answer: Answer) {
  live title: Text = match answer {
    :observed(it) => it.test.title
    :felt_fine(string) => "{string.label} string"
  }

  live restored = session.current.cleared_only_by(answer.topic()).size
  live effect = if @restored == 0 { "restores none" } else { "restores {@restored}" }

  <li>
    <div class="said">
      <span class="muted">"{@title}: "</span>
      <span>
        if answer is :observed(it) { {it.seen?.label else "Couldn't tell"} } else { "Feels fine" }
      </span>
    </div>
    <button
      aria-label="Take back {@title.lower_ascii()}, {@effect}"
      on.click={session.tap(:take_back(answer.topic()))}
    >
      "Take back"
      <small>{@effect}</small>
    </button>
  </li>
}

view Repairs() {
  live can_take_back = session.current.can_take_back_repair()

  <div class="heading">
    <h3 class="legend">"Tonight's repairs"</h3>
  </div>
  <ol class="repairs" aria-label="Tonight's repairs">
    for place, repair in session.current.repairs key place {
      <RepairEntry
        fault={repair.fault}
        status={status_of(session.current, place)}
        can_take_back={@can_take_back and place == session.current.repairs.size - 1}
      />
    }
  </ol>
  if @can_take_back { <KeyHint/> }
}

view RepairEntry(fault: Fault, status: Status, can_take_back: Bool) {
  <li>
    <div class="repaired">
      <span class="muted">"{fault.title}: "</span>
      <span>{status.label}</span>
    </div>
    if can_take_back {
      <button
        aria-label="Take back repair, {fault.title.lower_ascii()}"
        on.click={session.tap(:take_back_repair)}
      >
        "Take back"
        <small>"repair"</small>
      </button>
    }
  </li>
}

view KeyHint() {
  <p class="muted for-keyboards">
    <kbd>"Backspace"</kbd>" takes back the last one. "<kbd>"S"</kbd>" starts over."
  </p>
}
