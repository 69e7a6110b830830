// The keys, for someone who has a marionette in the other hand.
must only panic explicitly

import widgets/shortcuts { Command }
import ./inquiry { Answer }
import ./request { Request }
import ./session

var listener = shortcuts.Listener()

fn commands() -> List<Command<Request>> {
  var offered: List<Command<Request>> = [
    Command { id: Request.take_back_last, label: "Take back", keys: "backspace" },
    Command { id: Request.start_over, label: "Start over", keys: "s" },
  ]
  test = session.open_test else return offered
  for index, sign in test.signs {
    offered.push(Command {
      id: :give(Answer { test, seen: sign }),
      label: sign.label,
      keys: "{index + 1}",
    })
  }

  offered.push(Command { id: :give(Answer { test, seen: none }), label: "I can't tell", keys: "0" })
  offered
}

pub fn press(event: KeyEvent) {
  // A key that's held down would go on to answer tests that haven't been done.
  if event.repeat { return }
  offered = commands()
  if @listener.press(event, offered) is some(asked) { session.carry_out(asked) }
}
