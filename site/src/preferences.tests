// The dimmer and From behind are remembered, apart from the answers.
import test_tabs { css, open_tab }
import ./steps { press_each, prompt, start, tally }

with test_tabs

test "both switches outlast a reload" {
  tab = open_tab("/")
  tab.type("Brightness", "50")
  tab.click("From behind")
  tab.reload()
  expect tab.value("Brightness") == "50"
  expect tab.attribute("From behind", "aria-pressed") == "true"
}

test "both switches outlast Start over, and are as they were left in a new tab" {
  tab = open_tab("/")
  press_each(tab, ["One foot drags", "From behind"])
  tab.type("Brightness", "30")
  press_each(tab, ["Start over"])

  new_tab = open_tab("/")
  expect tally(new_tab) == "14 of 14 in play" and new_tab.value("Brightness") == "30"
  expect new_tab.attribute("From behind", "aria-pressed") == "true"
}

test "an answer outlasts the dimmer, From behind and a reload" {
  tab = open_tab("/")
  press_each(tab, ["One foot drags"])
  tab.type("Brightness", "50")
  tab.click("From behind")
  tab.reload()
  expect tab.texts(css(".said")) == ["Level hang: One foot drags"]
  expect tally(tab) == "4 of 14 in play" and prompt(tab)[0] == "Test 2 · Left step"
}

test "no setting of either switch changes the answers, as shown or as saved" {
  tab = start(["One foot drags", "I can't tell", "Neither one"][..each(0..=3)])
  before = (tab.texts(css(".said")), tab.stored(:session, "inquiry"))
  for brightness in 30..=100 by 5 {
    tab.type("Brightness", "{brightness}")
    expect (tab.texts(css(".said")), tab.stored(:session, "inquiry")) == before
    press_each(tab, ["From behind"])
    expect (tab.texts(css(".said")), tab.stored(:session, "inquiry")) == before
  }
}
