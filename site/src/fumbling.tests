// Presses anything at all, at random. session.tests plays meaningful presses against a model.
import test_tabs { css, open_tab, wait }
import ./double_tap { settle_time }
import ./key
import ./rig { Fault }
import ./steps { lit_lamps }

with test_tabs

test "after any fumbling in the dark, the lamps agree with the answers that are listed" {
  set_time_limit(120s)
  tab = open_tab("/")
  tab.set_frame_rate(4)
  for _ in 0..30 {
    tab.run_random_steps(5)
    wait(settle_time)
    tab.press("escape")
    listed = tab.texts(css(".said"))
    expect lit_lamps(tab) == Fault.all.filter(fault => listed.all(line => could_say(fault, line)))
  }
}

fn could_say(fault: Fault, line: Str) -> Bool {
  if line.strip_suffix(": Feels fine") is some(string) {
    return not fault.title.starts_with(string)
  }

  line.ends_with("Couldn't tell")
    or key.Test.all.any(test => line == "{test.title}: {key.sign_of(test, fault).label}")
}
