// One test, and the answers to it.
must only panic explicitly

import ./inquiry { Observation }
import ./key { Test }
import ./session
import ./thumbnail { Thumbnail }

pub view Question(test: Test) {
  <div class="answers" role="group" aria-label={key.question(test)} key={test}>
    for index, sign in test.signs key index {
      <button class="answer" on.click={session.tap(:give(Observation { test, seen: sign }))}>
        <Thumbnail test={test} sign={sign}/>
        <span>{sign.label}</span>
        <kbd class="for-keyboards" aria-hidden="true">"{index + 1}"</kbd>
      </button>
    }
    <button class="unsure" on.click={session.tap(:give(Observation { test, seen: none }))}>
      <span>"I can't tell"</span>
      <kbd class="for-keyboards" aria-hidden="true">"0"</kbd>
    </button>
  </div>
}
