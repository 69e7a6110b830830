import notices { Notices }
import site
import widgets/toasts
import ./desk { Desk }
import ./fault_card { OpenCard }
import ./figure { Figure }
import ./history { History }
import ./keyboard
import ./lamps { Lamps, Pips }
import ./preferences
import ./repair_note
import ./request
import ./session
import ./switches { Switches }

// There's often no signal in the wings, and the browser's error page is white.
const config = site.Config { offline: site.Offline {} }

// These cover every handler, including any that's added later. The inquiry is only ever replaced
// by the outcome of a request.
claim never uses Storage.set except [session.move_to, preferences.save]

claim never uses session.move_to except [session.carry_out]

claim before session.move_to(changed) {
  any request.outcome(was, _) returned made { was == session.current and made == changed }
}

// Only the keys get round the guard against double taps.
claim never uses session.carry_out except [keyboard.press, session.tap]

// The lamps, the drawing and the switches leave the inquiry alone. A card has two ways to it.
claim never uses session.tap except [
  desk.Desk,
  fault_card.feel,
  history.History,
  repair_note.record,
]

// Undo needs its button to be pressed, and brings back just what starting over cleared.
claim before request.outcome(_, asked) {
  if asked is :undo(abandoned) {
    toasts.show_with_button(button: "Undo") returned true
      and request.outcome(abandoned, :start_over) called
  }
}

view Page() {
  <div
    class="console"
    style.--brightness="{preferences.brightness}%"
    on.keydown={keyboard.press(event)}
  >
    <header>
      <h1>"Marionette Fault Finder"</h1>
      <Switches/>
    </header>
    // Stet would otherwise show a notice as a solid bar, out of the dimmer's reach.
    <Notices class="notices"/>
    <Notices status class="notices"/>
    <main>
      <section class="panel desk" aria-label="The key" tabindex="-1">
        <Pips/>
        <Desk/>
        <History/>
      </section>
      <section class="panel figure" aria-label="The king"><Figure/></section>
      <section class="panel suspects" aria-label="Suspects"><Lamps/></section>
    </main>
    <OpenCard/>
    <toasts.ToastList/>
  </div>
}
