import widgets/toasts
import ./desk { Desk }
import ./figure { Figure }
import ./history { History }
import ./keyboard
import ./lamps { Lamps, Pips }
import ./preferences
import ./switches { Switches }

view Page() {
  <div
    class="console"
    style.--brightness="{preferences.brightness}%"
    on.keydown={keyboard.press(event)}
  >
    <header>
      <h1>"Marionette Fault Finder"</h1>
      <Switches/>
    </header>
    <main>
      <section class="panel desk" aria-label="The key" tabindex="-1">
        <Pips/>
        <Desk/>
        <History/>
      </section>
      <section class="panel figure" aria-label="The king"><Figure/></section>
      <section class="panel suspects" aria-label="Suspects"><Lamps/></section>
    </main>
    <toasts.ToastList/>
  </div>
}
