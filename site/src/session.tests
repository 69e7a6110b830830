// Plays generated presses on the page and on a plain list, and compares the two after each one.
import test_tabs { BrowserTab, css, open_tab, wait }
import ./key { Test }
import ./motion
import ./rig { Fault, String }
import ./steps { prompt, take_back, tally }

with test_tabs

// It's taken modulo the number of choices.
type Choice = Int where 0 <= it < 20

type Move =
  | answer(Choice, is_by_key: Bool)
  | looks_sound
  | cannot_tell(is_by_key: Bool)
  | take_back(Choice)
  | retry(Choice)
  | backspace
  | start_over(is_by_key: Bool)
  | undo
  | reload
  | look_around(Fault)

type Moves = List<Move> where 8 <= it.size <= 14

// `label` is none if the puppeteer couldn't tell.
data Said { test: Test, label: Text? }

// `undoable` is empty unless Undo is on offer.
data Model { said: List<Said> = [], undoable: List<Said> = [] }

fn fitting(said: [Said]) -> List<Fault> {
  Fault.all.filter(
    fault => said.all(it => it.label is none or it.label == key.sign_of(it.test, fault).label)
  )
}

// The test whose instruction is above the answer buttons.
fn asked_test(tab: BrowserTab) -> Test? {
  words = tab.texts(css(".prompt h2, .confirmation p")).join(" ")
  Test.all.first_where(test => words.contains(key.instruction(test)))
}

fn Model.give(edit self, tab: BrowserTab, test: Test, place: Int?, is_by_key: Bool) {
  label = place.map(at => "{test.signs[at].label}")
  if is_by_key {
    tab.press("{place.map(at => at + 1) else 0}")
  } else {
    tab.click(label else "I can't tell")
  }

  @said.push(Said { test, label })
  @undoable = []
}

// Retries are offered once no test is left, so this first passes over any that are. With more than
// two suspects, that would take too long.
fn Model.retry(edit self, tab: BrowserTab, choice: Choice) {
  if fitting(@said).size > 2 { return }
  while asked_test(tab) is some(test) {
    @give(tab, test, none, true)
    wait(settle_time)
  }

  labels = tab.texts(css(".retries button"))
  if labels.is_empty() { return }
  label = labels[choice % labels.size]
  gone = @said.first_where(it => label == "Retry {it.test.title.lower_ascii()}")
    else panic("{label} names no answer")
  tab.click(label)
  @said.retain(it => it != gone)
  expect gone.label is none and asked_test(tab) == gone.test
}

fn Model.play(edit self, tab: BrowserTab, move: Move) {
  match move {
    :answer(choice, is_by_key) => if asked_test(tab) is some(test) {
      @give(tab, test, choice % test.signs.size, is_by_key)
    }
    :looks_sound => if asked_test(tab) is some(test) {
      @give(tab, test, test.signs.find(key.sound_sign(test)), false)
    }
    :cannot_tell(is_by_key) => if asked_test(tab) is some(test) {
      @give(tab, test, none, is_by_key)
    }
    :take_back(choice) => if not @said.is_empty() {
      gone = @said.remove(choice % @said.size)
      tab.click(take_back(gone.test))
    }
    :retry(choice) => @retry(tab, choice)
    :backspace => {
      tab.press("backspace")
      _ = @said.pop()
    }
    :start_over(is_by_key) => {
      if is_by_key or @said.is_empty() { tab.press("s") } else { tab.click("Start over") }
      if not @said.is_empty() { self = Model { undoable: @said } }
    }
    :undo => if not @undoable.is_empty() {
      tab.click("Undo")
      self = Model { said: @undoable }
    }
    :reload => {
      tab.reload()
      @undoable = []
    }
    :look_around(fault) => {
      tab.type("Brightness", "{30 + 5 * Int(fault)}")
      tab.click("From behind")
      tab.click(css(".lamp[aria-label^='{fault.title}']"))
      for name in ["1", "0", "backspace", "s", "escape"] { tab.press(name) }
    }
  }

  wait(settle_time)
}

fn Model.expect_history(self, tab: BrowserTab) {
  expect tab.texts(css(".said"))
    == @said.map(it => "{it.test.title}: {it.label else "Couldn't tell"}")
  expect tab.texts(css(".history small")) == @said.map(gone => {
    restored = fitting(@said.filter(it => it != gone)).size - fitting(@said).size
    if restored == 0 { "restores none" } else { "restores {restored}" }
  })

  expect tab.is_visible("Undo") == not @undoable.is_empty()
}

fn Model.expect_lights(self, tab: BrowserTab) {
  faults = fitting(@said)
  strings = String.all.filter(string => faults.any(fault => fault.strings.has(string)))
  expect tally(tab) == "{faults.size} of 14 in play"
  expect are_just(tab, ".lamp.lit", faults.map(fault => "[aria-label='{fault.title}: in play']"))
  expect are_just(
    tab,
    "[data-glow]:not([data-glow=out])",
    strings.map(string => "[data-string={string.name}]"),
  )
}

// Whenever there's a test to answer, the drawing's arrows are on the strings that it pulls.
fn expect_demonstration(tab: BrowserTab) {
  test = asked_test(tab) else return
  pulled = String.all.filter(string => motion.pull(test, string) != :resting)
  expect are_just(tab, "figure .arrow", pulled.map(string => "[data-arrow={string.name}]"))
}

// Whether the elements that match `selector` are just the `wanted` ones. It's quicker than asking
// about each in turn.
fn are_just(tab: BrowserTab, selector: Str, wanted: [Text]) -> Bool {
  tab.count(css(selector)) == wanted.size
    and (wanted.is_empty()
      or tab.count(css(wanted.map(it => "{selector}{it}").join(", "))) == wanted.size)
}

fn Model.expect_verdict(self, tab: BrowserTab) {
  titles = fitting(@said).map(fault => "{fault.title}")
  looks_sound = @said.all(it => it.label is none or it.label == key.sound_sign(it.test).label)
  lines = prompt(tab)
  is_asking = lines[0].starts_with("Test {@said.size + 1} ")
  match titles {
    [] => expect lines[1]
      == if looks_sound { "His strings seem sound" } else { "No single fault fits" }
    [title] => expect lines[1] == title
    else => expect is_asking or tab.texts(css("summary")) == titles
  }

  names_faults = not is_asking and not titles.is_empty()
  expect tab.is_visible("Nothing has looked wrong yet. To be sure:")
    == (looks_sound and names_faults)
  expect steps.second_fault_warnings(tab) == if names_faults { 1 } else { 0 }
}

test "after any presses and keys, the page agrees with a plain list of answers" (moves: Moves) {
  set_time_limit(120s)
  tab = open_tab("/")
  tab.set_frame_rate(1)
  var model = Model {}
  for move in moves {
    model.play(tab, move)
    model.expect_history(tab)
    model.expect_lights(tab)
    model.expect_verdict(tab)
    expect_demonstration(tab)
  }
}
