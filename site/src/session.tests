// Plays generated presses on the page and on a plain list, and compares the two after each one.
import test_tabs { BrowserTab, css, open_tab, wait }
import ./double_tap { settle_time }
import ./key { Test }
import ./motion
import ./rig { Fault, String }
import ./steps { prompt, take_back, tally }

with test_tabs

// It's taken modulo the number of choices.
type Choice = Int where 0 <= it < 20

type Move =
  | answer(Choice, is_by_key: Bool)
  | looks_sound
  | cannot_tell(is_by_key: Bool)
  | feel(Fault)
  | feel_suspects
  | take_back(Choice)
  | retry(Choice)
  | all_looks_sound
  | mend_on_card(Fault)
  | mend_on_verdict(Choice, is_by_key: Bool)
  | take_back_repair
  | backspace
  | start_over(is_by_key: Bool)
  | undo
  | reload
  | look_around(Fault)

type Moves = List<Move> where 8 <= it.size <= 14

// `label` is none if the puppeteer couldn't tell.
data Trial { test: Test, label: Text? }

type Said = tried(Trial) | felt(String)

data Mend { fault: Fault, said_before: List<Said> }

// `undoable` is none unless Undo is on offer.
data Model {
  said: List<Said> = [],
  mends: List<Mend> = [],
  undoable: (List<Said>, List<Mend>)? = none,
}

fn trials(said: [Said]) -> List<Trial> {
  said.filter_map(it => if it is :tried(trial) { trial } else { none })
}

fn Trial.is_sound(self) -> Bool { @label == key.sound_sign(@test).label }

fn shows(test: Test, fault: Fault) -> Bool { key.sign_of(test, fault) != key.sound_sign(test) }

fn has_passed(said: [Said], fault: Fault) -> Bool {
  trials(said).any(it => it.is_sound() and shows(it.test, fault))
}

fn is_slack_or_snapped(string: String, fault: Fault) -> Bool {
  fault.trouble != :crossed and fault.strings.has(string)
}

fn fitting(said: [Said]) -> List<Fault> {
  Fault.all.filter(fault => said.all(answer => match answer {
    :tried(it) => it.label is none or it.label == key.sign_of(it.test, fault).label
    :felt(string) => not is_slack_or_snapped(string, fault)
  }))
}

// The test whose instruction is above the answer buttons.
fn asked_test(tab: BrowserTab) -> Test? {
  words = tab.texts(css(".prompt h2, .confirmation p")).join(" ")
  Test.all.first_where(test => words.contains(key.instruction(test)))
}

fn Model.give(edit self, tab: BrowserTab, test: Test, place: Int?, is_by_key: Bool) {
  label = place.map(at => "{test.signs[at].label}")
  if is_by_key {
    tab.press("{place.map(at => at + 1) else 0}")
  } else {
    tab.click(label else "I can't tell")
  }

  @said.push(:tried(Trial { test, label }))
  @undoable = none
}

fn Model.feel(edit self, tab: BrowserTab, card: Fault) {
  string = card.strings[0]
  is_offered =
    card.trouble != :crossed and fitting(@said).any(it => is_slack_or_snapped(string, it))
  steps.press_each(tab, [steps.lamp(card)])
  expect tab.is_visible(steps.feels_fine) == is_offered
  steps.press_each(tab, [if is_offered { steps.feels_fine } else { "Close" }])
  if is_offered {
    @said.push(:felt(string))
    @undoable = none
  }
}

fn Model.note_repair(edit self, fault: Fault) {
  self = Model { mends: @mends + [Mend { fault, said_before: @said }] }
}

fn Model.is_untried(self, test: Test) -> Bool { trials(@said).all(it => it.test != test) }

fn Model.looks_sound(self) -> Bool { trials(@said).all(it => it.label is none or it.is_sound()) }

fn Model.open_check(self) -> Test? {
  check = key.telltale((try @mends.last()).fault)
  if @is_untried(check) { check } else { none }
}

// The tests that keep him from either all clear, though every lamp is out.
fn Model.owed(self) -> List<Test> {
  if not @looks_sound() or not fitting(@said).is_empty() { return [] }
  left_without_feels = fitting(@said.filter(it => it is :tried(_)))
  Test.all.filter(test => left_without_feels.any(it => shows(test, it)))
}

// Whether a test should be asked with no verdict above it.
fn Model.is_asking(self) -> Bool {
  faults = fitting(@said)
  untried = Test.all.filter(test => @is_untried(test))
  can_narrow =
    untried.any(test => faults.any(it => key.sign_of(test, it) != key.sign_of(test, faults[0])))
  can_confirm = @looks_sound() and untried.any(test => faults.any(it => shows(test, it)))
  @open_check() is not none
    or can_narrow
    or (can_confirm and not @mends.is_empty())
    or @owed().any(test => @is_untried(test))
}

fn Model.named_faults(self) -> List<Fault> {
  if @is_asking() { [] } else { fitting(@said) }
}

// Retries are offered once no test is left, so this first passes over any that are. With more than
// two suspects, that would take too long.
fn Model.retry(edit self, tab: BrowserTab, choice: Choice) {
  if fitting(@said).size > 2 { return }
  while asked_test(tab) is some(test) {
    @give(tab, test, none, true)
    wait(settle_time)
  }

  labels = tab.texts(css(".retries button"))
  if labels.is_empty() { return }
  label = labels[choice % labels.size]
  gone = trials(@said).first_where(it => label == "Retry {it.test.title.lower_ascii()}")
    else panic("{label} names no answer")
  tab.click(label)
  @said.retain(it => it != :tried(gone))
  expect gone.label is none and asked_test(tab) == gone.test
}

fn Model.play(edit self, tab: BrowserTab, move: Move) {
  match move {
    :answer(choice, is_by_key) => if asked_test(tab) is some(test) {
      @give(tab, test, choice % test.signs.size, is_by_key)
    }
    :looks_sound => if asked_test(tab) is some(test) {
      @give(tab, test, test.signs.find(key.sound_sign(test)), false)
    }
    :cannot_tell(is_by_key) => if asked_test(tab) is some(test) {
      @give(tab, test, none, is_by_key)
    }
    :feel(card) => @feel(tab, card)
    :feel_suspects => while fitting(@said).first_where(it => it.trouble != :crossed) is some(card) {
      @feel(tab, card)
    }
    :take_back(choice) => if not @said.is_empty() {
      tab.click(match @said.remove(choice % @said.size) {
        :tried(it) => take_back(it.test)
        :felt(string) => steps.take_back_feel(string)
      })
    }
    :retry(choice) => @retry(tab, choice)
    :all_looks_sound => while asked_test(tab) is some(test) {
      @give(tab, test, test.signs.find(key.sound_sign(test)), true)
      wait(settle_time)
    }
    :mend_on_card(fault) => {
      steps.press_each(tab, [steps.lamp(fault), css("dialog .mended button")])
      @note_repair(fault)
    }
    :mend_on_verdict(choice, is_by_key) => {
      named = @named_faults()
      if is_by_key {
        tab.press("m")
        if named is [fault] { @note_repair(fault) }
      } else if not named.is_empty() {
        fault = named[choice % named.size]
        if named.size > 2 { tab.click(css("summary", text: fault.title)) }
        tab.click(steps.mended(fault))
        @note_repair(fault)
      }
    }
    :take_back_repair => if @said.is_empty() and @mends.pop() is some(last) {
      tab.click(steps.take_back_repair())
      @said = last.said_before
    }
    :backspace => {
      tab.press("backspace")
      if @said.pop() is none and @mends.pop() is some(last) { @said = last.said_before }
    }
    :start_over(is_by_key) => {
      is_fresh = @said.is_empty() and @mends.is_empty()
      if is_by_key or is_fresh { tab.press("s") } else { tab.click("Start over") }
      if not is_fresh { self = Model { undoable: (@said, @mends) } }
    }
    :undo => if @undoable is some((said, mends)) {
      tab.click("Undo")
      self = Model { said, mends }
    }
    :reload => {
      tab.reload()
      @undoable = none
    }
    :look_around(fault) => {
      tab.type("Brightness", "{30 + 5 * Int(fault)}")
      tab.click("From behind")
      tab.click(steps.lamp(fault))
      for name in ["1", "0", "backspace", "s", "m", "escape"] { tab.press(name) }
    }
  }

  wait(settle_time)
}

fn Model.expect_history(self, tab: BrowserTab) {
  expect tab.texts(css(".said")) == @said.map(answer => match answer {
    :tried(it) => "{it.test.title}: {it.label else "Couldn't tell"}"
    :felt(string) => "{string.label} string: Feels fine"
  })

  expect tab.texts(css(".said + button small")) == @said.map(gone => {
    restored = fitting(@said.filter(it => it != gone)).size - fitting(@said).size
    if restored == 0 { "restores none" } else { "restores {restored}" }
  })

  expect tab.is_visible("Undo") == (@undoable is not none)
}

fn Model.expect_repairs(self, tab: BrowserTab) {
  rounds = @mends.map(mend => mend.said_before) + [@said]
  var lines = List<Text>()
  for place, mend in @mends {
    check = trials(rounds[place + 1]).first_where(it => it.test == key.telltale(mend.fault))
    since = rounds[place + 1..].flat_map(round => round)
    status = if check is some(it) and it.label is not none and not it.is_sound() {
      "Failed its check"
    } else if has_passed(since, mend.fault) {
      "Passed"
    } else {
      "Not checked"
    }

    lines.push("{mend.fault.title}: {status}")
  }

  expect steps.tonight(tab) == lines
  expect tab.is_visible(steps.take_back_repair()) == (@said.is_empty() and not @mends.is_empty())
}

fn Model.expect_lights(self, tab: BrowserTab) {
  faults = fitting(@said)
  strings = String.all.filter(string => faults.any(fault => fault.strings.has(string)))
  expect tally(tab) == "{faults.size} of 14 in play"
  expect are_just(tab, ".lamp.lit", faults.map(fault => "[aria-label='{fault.title}: in play']"))
  expect are_just(
    tab,
    "[data-glow]:not([data-glow=out])",
    strings.map(string => "[data-string={string.name}]"),
  )
  if faults.is_empty() { expect not tab.has_text(css("figcaption"), "Lit strings") }
}

// Whenever there's a test to answer, the drawing's arrows are on the strings that it pulls.
fn expect_demonstration(tab: BrowserTab) {
  test = asked_test(tab) else return
  pulled = String.all.filter(string => motion.pull(test, string) != :resting)
  expect are_just(tab, "figure .arrow", pulled.map(string => "[data-arrow={string.name}]"))
}

// Whether the elements that match `selector` are just the `wanted` ones. It's quicker than asking
// about each in turn.
fn are_just(tab: BrowserTab, selector: Str, wanted: [Text]) -> Bool {
  tab.count(css(selector)) == wanted.size
    and (wanted.is_empty()
      or tab.count(css(wanted.map(it => "{selector}{it}").join(", "))) == wanted.size)
}

fn Model.expect_verdict(self, tab: BrowserTab) {
  titles = @named_faults().map(fault => "{fault.title}")
  lines = prompt(tab)
  if @open_check() is some(check) {
    expect lines[..2] == [steps.check_legend, key.instruction(check)]
  } else if @is_asking() {
    expect lines[0].starts_with("Test {trials(@said).size + 1} ")
  } else if not @owed().is_empty() {
    expect lines[0] == "Not ready yet"
    expect tab.texts(css(".retries button")) == @owed().map(it => "Retry {it.title.lower_ascii()}")
  } else {
    all_clear = if @mends.is_empty() { "All clear" } else { "Ready to go on" }
    match titles {
      [] if @looks_sound() => expect lines[..2] == [all_clear, "His strings seem sound"]
      [] => expect lines[1] == "No single fault fits"
      [title] => expect lines[1] == title
      else => expect tab.texts(css("summary")) == titles
    }
  }

  is_owed = @open_check() is none and @owed().any(test => @is_untried(test))
  expect lines.has(steps.owed_reason) == is_owed

  named = @named_faults()
  would_a_feel_help =
    String.all.any(string => 0 < named.count(it => is_slack_or_snapped(string, it)) < named.size)
  expect lines.has(steps.retry_or_feel) == would_a_feel_help

  names_faults = not titles.is_empty()
  expect tab.is_visible(steps.warning) == (@looks_sound() and names_faults)
  expect steps.second_fault_warnings(tab) == if names_faults { 1 } else { 0 }
  expect tab.count(css(".repair")) == titles.size
}

test "after any presses and keys, the page agrees with plain lists of answers and repairs" (
  moves: Moves,
) {
  set_time_limit(120s)
  tab = open_tab("/")
  tab.set_frame_rate(1)
  var model = Model {}
  for move in moves {
    model.play(tab, move)
    model.expect_history(tab)
    model.expect_repairs(tab)
    model.expect_lights(tab)
    model.expect_verdict(tab)
    expect_demonstration(tab)
  }
}
