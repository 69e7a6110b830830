// The bank of indicators, with a lamp for each fault that's lit while it's a suspect.
import ./fault_card
import ./rig { Fault }
import ./session

table Row    | label: Str   | faults: [Fault] {
  head       | "Head"       | [:head_slack, :head_snapped]
  back       | "Back"       | [:back_slack, :back_snapped]
  left_hand  | "Left hand"  | [:left_hand_slack, :left_hand_snapped]
  right_hand | "Right hand" | [:right_hand_slack, :right_hand_snapped]
  hands      | "Both hands" | [:hands_crossed]
  left_knee  | "Left knee"  | [:left_knee_slack, :left_knee_snapped]
  right_knee | "Right knee" | [:right_knee_slack, :right_knee_snapped]
  knees      | "Both knees" | [:knees_crossed]
}

claim Row.all.flat_map(row => row.faults) == Fault.all

pub view Lamps() {
  <h2 class="tally">
    <strong>"{session.suspects.size}"</strong>
    <span class="legend">" of {Fault.all.size} in play"</span>
  </h2>
  <ul class="bank">
    for row in Row.all {
      <li>
        <span class="legend">{row.label}</span>
        for fault in row.faults { <Lamp fault={fault}/> }
      </li>
    }
  </ul>
  <p class="hint">"Press a lamp to see its fault."</p>
}

// The same lamps in miniature, for a screen that's too small to show the bank beside the question.
pub view Pips() {
  <div class="pips" aria-hidden="true">
    for fault in Fault.all { <i class.lit={session.suspects.has(fault)}></i> }
    <span class="legend">"{session.suspects.size} in play"</span>
  </div>
}

view Lamp(fault: Fault) {
  live is_lit = session.suspects.has(fault)
  live state = if @is_lit { "in play" } else { "cleared" }

  <button
    class="lamp"
    class.lit={@is_lit}
    aria-label="{fault.title}: {@state}"
    on.click={fault_card.open(fault)}
  >
    {fault.trouble.name}
  </button>
}
