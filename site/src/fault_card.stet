// All that the key knows about one fault. It opens from the fault's lamp, or from a repair note.
import icons { Icon }
import widgets/dialog
import ./demonstration { Demonstration }
import ./key { Test, sign_of }
import ./repair_note { RepairNote }
import ./rig { Fault, String }
import ./session

var opened: Fault? = none

pub fn open(fault: Fault) { @opened = fault }

pub fn close() { @opened = none }

pub view OpenCard() {
  // With the key, a card that takes another's place starts at its top.
  if @opened is some(fault) { <FaultCard key={fault} fault={fault}/> }
}

view FaultCard(fault: Fault) {
  live against = session.current.answers.filter(answer => answer.rules_out(fault))
  live cleared_by = @against
    .map(answer => if answer is :observed(it) { it.test.title.lower_ascii() } else { "feel" })
    .join(", ")

  <dialog.Dialog class="fault-card" aria-label={fault.title} on.close={close()}>
    <div class="title">
      <div>
        <p class="legend standing">
          if @against.is_empty() { "Still in play" } else { "Cleared by {@cleared_by}" }
        </p>
        <h2>{fault.title}</h2>
      </div>
      <button class="ghost icon" aria-label="Close" on.click={close()}>
        <Icon name={icons.x}/>
      </button>
    </div>
    if fault.strings is [string] and session.current.can_feel(string) {
      <button class="feel" on.click={if feel(string) { close() }}>
        <Icon name={icons.pointer}/>
        "This string feels fine"
      </button>
    }
    <div class="contents">
      <div class="picture">
        <Demonstration test={key.telltale(fault)} fault={fault} suspects={[fault]}/>
      </div>
      <div class="notes">
        <h3 class="legend">"Where it should run"</h3>
        for string in fault.strings { <p class="route">"{string.route}."</p> }
        <h3 class="legend">"How it shows"</h3>
        for test in Test.all if test.shows(fault) {
          <p class="symptom">
            <span class="muted">"{test.title}: "</span>{sign_of(test, fault).label}
          </p>
        }
        <h3 class="legend">"Repair"</h3>
        <RepairNote fault={fault}/>
      </div>
    </div>
  </dialog.Dialog>
}

// A claim in app.stet makes this a card's only way to change the inquiry, apart from its note.
fn feel(string: String) -> Bool { session.tap(:feel(string)) }
