import ./key
import ./lamps { Lamps }
import ./question { Question }
import ./session

view Page() {
  <div class="console">
    <header>
      <h1>"Marionette Fault Finder"</h1>
    </header>
    <main>
      <section class="panel desk" aria-label="The key">
        if session.asking is some(test) {
          <div class="prompt" aria-live="polite">
            <p class="legend">"Test {session.current.answers.size + 1} · {test.title}"</p>
            <p class="instruction">{key.instruction(test)}</p>
            <h2>{key.question(test)}</h2>
          </div>
          <Question test={test}/>
        }
      </section>
      <section class="panel suspects" aria-label="Suspects"><Lamps/></section>
    </main>
  </div>
}
