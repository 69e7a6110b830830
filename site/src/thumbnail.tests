import test_tabs { BrowserTab, css, open_tab }
import ./steps { number_at, press_each }

// How far his left hand or foot is above his right, in the picture on each answer.
fn left_leads(tab: BrowserTab, limb: Str) -> List<F64> {
  [1, 2, 3, 4].map(place => {
    answer = ".answer:nth-child({place})"
    right = number_at(tab, "{answer} [data-part=right_{limb}] .tip", "cy")
    (right - number_at(tab, "{answer} [data-part=left_{limb}] .tip", "cy")).round()
  })
}

test "each answer's picture shows what its words say" with test_tabs {
  tab = open_tab("/")
  expect left_leads(tab, "hand") == [0.0, -54.0, 0.0, 0.0]

  // The answers are his left all the way, his left a little, his right, and neither.
  press_each(tab, ["One hand hangs low"])
  expect left_leads(tab, "hand") == [112.0, 45.0, -112.0, -54.0]

  // A dragging foot is up on its toe, so its ankle is a little higher.
  press_each(tab, ["Start over", "One foot drags"])
  expect left_leads(tab, "knee") == [76.0, 30.0, -76.0, 14.0]
}

// Where a part of him is put, in the picture on each of three answers.
fn placings(tab: BrowserTab, part: Str) -> List<Text> {
  [1, 2, 3].filter_map(
    place => tab.attribute(css(".answer:nth-child({place}) [data-part={part}]"), "transform")
  )
}

test "the pictures of his head lift, nod, loll and sink as their words say" with test_tabs {
  (up, level) = ("translate(0.0 297.0) rotate(0)", "translate(0.0 306.0) rotate(0)")
  (nodding, lolling) = ("translate(0.0 315.0) rotate(0)", "translate(0.0 315.0) rotate(-26)")
  sunk = "translate(0.0 340.0) rotate(0)"

  tab = open_tab("/")
  press_each(tab, ["His head droops"])
  expect placings(tab, "head") == [up, level, lolling]
  press_each(tab, ["Start over", "Nothing, he hangs true"])
  expect placings(tab, "head") == [nodding, sunk, lolling]
}
