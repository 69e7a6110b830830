// A tie: what it shows, and what it offers to narrow it.
import json
import test_tabs { css, open_tab }
import ./request
import ./steps {
  feels_fine, lamp, load, press_each, prompt, retry_only, retry_or_feel, start, warning,
}
import ./walks { subsets, walk }

with test_tabs

test "two faults that no test separates are both shown, each with its repair" {
  tab = open_tab("/")
  press_each(tab, ["Nothing, he hangs true", "He sinks, with no nod"])
  expect prompt(tab)[1] == "It's one of these two"
  expect prompt(tab)[2].starts_with("No test can separate them.")
  expect tab.texts(css("summary")) == ["Back string slack", "Back string snapped"]
  expect tab.is_visible("Loosen the knot at the tail of the control.")
  expect tab.is_visible("If it's broken, cut away both loose ends, so that they can't snag.")
  expect tab.count(css(".retries button")) == 0
}

test "someone who can never tell is left with every fault" {
  tab = open_tab("/")
  for _ in 0..9 { press_each(tab, ["I can't tell"]) }
  expect prompt(tab)[1] == "It's one of these fourteen"
  expect tab.texts(css("summary")) == Fault.all.map(fault => "{fault.title}")
  expect tab.count(css(".retries button")) == 9
}

test "a tie offers a retry of just the unclear tests that would break it" {
  tab = open_tab("/")
  press_each(tab, ["I can't tell", "His left is lower", "I can't tell"])
  expect tab.texts(css("summary")) == ["Left knee string slack", "Left knee string snapped"]
  expect tab.texts(css(".retries button")) == ["Retry left step"]

  press_each(tab, ["Retry left step", "Neither one"])
  expect prompt(tab)[1] == "Left knee string snapped"
}

test "a tie offers a feel as well as a retry, while a feel would narrow it" {
  tab = open_tab("/")
  press_each(tab, ["One foot drags", "I can't tell", "I can't tell", "I can't tell"])
  expect prompt(tab)[1..] == ["It's one of these four", retry_or_feel]

  press_each(tab, [lamp(:left_knee_slack), feels_fine])
  expect tab.texts(css("summary")) == ["Right knee string slack", "Right knee string snapped"]
  expect prompt(tab)[2] == retry_only
}

test "a tie of just the crossed pairs keeps its warning and retries, and offers no feel" {
  tab = open_tab("/")
  press_each(tab, ["Nothing, he hangs true"])
  for _ in 0..5 { press_each(tab, ["I can't tell"]) }
  pairs: List<Text> = ["Hand strings crossed", "Knee strings crossed"]
  expect tab.texts(css("summary"))[..2] == ["Back string slack", "Back string snapped"]
  expect tab.texts(css("summary"))[2..] == pairs and tab.is_visible(warning)
  expect tab.count(css(".retries button")) == 5 and tab.is_visible("Retry nod")
  expect prompt(tab)[2] == retry_or_feel

  press_each(tab, [lamp(:back_slack), feels_fine])
  expect tab.texts(css("summary")) == pairs and tab.is_visible(warning)
  expect tab.count(css(".retries button")) == 4 and not tab.is_visible("Retry nod")
  expect prompt(tab)[2] == retry_only
}

// One way to reach each tie, whatever is wrong with him and whichever tests are unclear.
fn ties() -> List<Inquiry> {
  var found = Map<List<Fault>, Inquiry>()
  for real in Fault.all {
    for unclear in subsets(Test.all) {
      var inquiry = Inquiry()
      first = walk(edit inquiry, real, unclear).first_where(it => stage_of(it) is :tied(_))
      if first is some(tied) { found[tied.suspects()] = tied }
    }
  }

  found.values()
}

test "every tie names just the things that would narrow it" {
  set_time_limit(120s)
  tab = start([])
  for tie in ties() {
    load(tab, json.encode(tie))
    left = String.all.map(string => request.outcome(tie, :feel(string)).suspects().size)
    expect prompt(tab)[2]
      == if left.any(size => 0 < size < tie.suspects().size) {
        retry_or_feel
      } else if tie.suspects() == [:back_slack, :back_snapped] {
        "No test can separate them. Run a finger down the string to feel which it is."
      } else {
        retry_only
      }
  }
}
