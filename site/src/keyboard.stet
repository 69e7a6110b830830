// The keys, for someone who has a marionette in the other hand.
must only panic explicitly

import widgets/shortcuts { Command }
import ./inquiry { Observation }
import ./key { Test }
import ./request { Request }
import ./session
import ./verdict { Stage }

var listener = shortcuts.Listener()

spec fn is_key_for(answer: Observation, keys: Str) -> Bool {
  sign = answer.seen else return keys == "0"
  any place in 0..answer.test.signs.size {
    answer.test.signs[place] == sign and keys == ["1", "2", "3", "4"][place]
  }
}

fn commands(stage: Stage, open_test: Test?) -> List<Command<Request>> {
  // A key asks only for what's printed beside it.
  claim every command in result {
    match command.id {
      :give(answer) => open_test == answer.test and is_key_for(answer, command.keys)
      :take_back_last => command.keys == "backspace"
      :record_repair(fault) => stage == :found(fault) and command.keys == "m"
      :start_over => command.keys == "s"
      :feel(_) | :take_back(_) | :take_back_repair | :undo(_) => false
    }
  }

  var offered: List<Command<Request>> = [
    Command { id: Request.take_back_last, label: "Take back", keys: "backspace" },
    Command { id: Request.start_over, label: "Start over", keys: "s" },
  ]
  if stage is :found(fault) {
    offered.push(Command { id: :record_repair(fault), label: "I've mended this", keys: "m" })
  }

  test = open_test else return offered
  for index, sign in test.signs {
    // allow(slow-guard): A test has four signs at most.
    offered.push(Command {
      id: :give(Observation { test, seen: sign }),
      label: sign.label,
      keys: "{index + 1}",
    })
  }

  offered.push(Command {
    id: :give(Observation { test, seen: none }),
    label: "I can't tell",
    keys: "0",
  })

  offered
}

pub fn press(event: KeyEvent) {
  // A key that's held down would go on to answer tests that haven't been done.
  if event.repeat { return }
  offered = commands(session.stage, session.open_test)
  if @listener.press(event, offered) is some(asked) { session.carry_out(asked) }
}
