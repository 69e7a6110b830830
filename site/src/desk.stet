// The part of the panel that speaks: it asks the next test, or says what was found.
import ./key
import ./question { Question }
import ./repair_note { RepairNote }
import ./retry
import ./rig { Fault }
import ./session
import ./tie
import ./verdict

// A tie of more faults than this has its repair notes folded away.
const most_open_notes = 2

const number_words: [Str] = [
  "zero", "one", "two", "three", "four", "five", "six", "seven", "eight", "nine", "ten", "eleven",
  "twelve", "thirteen", "fourteen",
]

// A tie can hold every fault.
claim number_words.size > Fault.all.size

data Prompt { legend: Text, heading: Text, detail: Text }

live tests_done = session.current.answers.count(answer => answer is :observed(_))

live prompt = match session.stage {
  :checking(test) => Prompt {
    legend: "Before he goes back on",
    heading: key.instruction(test),
    detail: key.question(test),
  }
  :asking(test, _) => Prompt {
    legend: "Test {@tests_done + 1} · {test.title}",
    heading: key.instruction(test),
    detail: key.question(test),
  }
  :found(fault) => Prompt {
    legend: "Fault found",
    heading: fault.title,
    detail: "It's the only fault that fits every answer.",
  }
  :tied(faults) => Prompt {
    legend: "Too close to call",
    heading: "It's one of these {number_words[faults.size]}",
    detail: if @retries.narrowing.is_empty() {
      "No test can separate them. Run a finger down the string to feel which it is."
    } else if tie.is_worth_feeling(session.current) {
      "Retry a test, or feel a string and cross it off on its card."
    } else {
      "Only a test where you couldn't tell would narrow it down."
    },
  }
  :all_clear | :ready => Prompt {
    legend: if session.stage is :ready { "Ready to go on" } else { "All clear" },
    heading: "His strings seem sound",
    detail: "Every fault is cleared. If he still moves badly, look for a stiff joint or a caught costume.",
  }
  :not_ready => Prompt {
    legend: "Not ready yet",
    heading: "He still has a test to pass",
    detail: "Even a string that feels fine has to pass a test. Retry one where you couldn't tell.",
  }
  :no_fit => Prompt {
    legend: "No match",
    heading: "No single fault fits",
    detail: "Take back the answer you're least sure of. If they all stand, he has more than one fault, or one that this key doesn't know.",
  }
}

live retries = retry.retries_of(session.current)

// What to do before mending a fault that has never shown itself.
live precaution: Text? = if not verdict.is_unconfirmed(session.current) {
  none
} else if session.open_test is some(test) {
  "{key.instruction(test)} {key.question(test)}"
} else {
  "Retry a test where you couldn't tell."
}

pub view Desk() {
  // On a phone, the button that was pressed may be far below the new question. Two repairs in a row
  // can have the same one.
  task show_announcement {
    restart on @prompt, @precaution, session.current.repairs.size

    Window.scroll_into_view("announcement")
  }

  <div id="announcement" class="announcement" aria-live="polite" aria-atomic="true">
    <div class="prompt">
      <p class="legend">{@prompt.legend}</p>
      <h2>{@prompt.heading}</h2>
      <p class="detail" class.asks={session.stage is :checking(_) | :asking(_, _)}>
        {@prompt.detail}
      </p>
      if session.stage is :asking(_, :owed) {
        <p class="reason">"A string that feels fine still has a test to pass."</p>
      }
    </div>
    if @precaution is some(precaution) {
      <div class="confirmation">
        <h3 class="legend">"Nothing has looked wrong yet. To be sure:"</h3>
        <p>{precaution}</p>
      </div>
    }
  </div>
  if session.open_test is some(test) { <Question test={test}/> }
  <RetryRow tests={@retries.confirming}/>
  <RetryRow tests={@retries.narrowing}/>
  <RetryRow tests={@retries.owed}/>
  match session.stage {
    :found(fault) => {
      if @precaution is not none { <h3 class="legend">"If that shows the fault:"</h3> }
      <RepairNote fault={fault} has_key={true}/>
    }
    :tied(faults) => <Tie faults={faults}/>
    :checking(_) | :asking(_, _) | :all_clear | :ready | :not_ready | :no_fit => {}
  }
  if session.stage is :found(_) | :tied(_) {
    <p>"The key finds one fault at a time. Record the repair, in case he has another."</p>
  }
}

view Tie(faults: [Fault]) {
  <div class="tie">
    for fault in faults {
      <details open={faults.size <= most_open_notes}>
        <summary>{fault.title}</summary>
        <RepairNote fault={fault}/>
      </details>
    }
  </div>
}

view RetryRow(tests: [key.Test]) {
  if not tests.is_empty() {
    <div class="retries">
      for test in tests {
        <button on.click={session.tap(:take_back(:test(test)))}>
          "Retry {test.title.lower_ascii()}"
        </button>
      }
    </div>
  }
}
