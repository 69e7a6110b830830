import widgets/toasts
import ./desk { Desk }
import ./figure { Figure }
import ./history { History }
import ./lamps { Lamps }

view Page() {
  <div class="console">
    <header>
      <h1>"Marionette Fault Finder"</h1>
    </header>
    <main>
      <section class="panel desk" aria-label="The key" tabindex="-1">
        <Desk/>
        <History/>
      </section>
      <section class="panel figure" aria-label="The king"><Figure/></section>
      <section class="panel suspects" aria-label="Suspects"><Lamps/></section>
    </main>
    <toasts.ToastList/>
  </div>
}
