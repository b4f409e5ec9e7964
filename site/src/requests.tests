// Asking for a concession cavity by cavity, from the Corrections screen to the papers.
import test_tabs { BrowserTab, css, open_tab }
import ./helpers/shown { labels, listed, on_sheet, open_cards, standing }
import ./helpers/steps { choose_file }
import ./helpers/trials { open_part, open_saved, the_four }
import ./rules/dimension { Dimension }

with test_tabs

const plan_for_the_four: List<Text> = [
  "Weld 0.075 · Insert 1, cavity 3",
  "Weld 0.150 · Insert 1, cavity 4",
  "Length, cavity 2: accept 19.950 – 20.075 in place of 19.950 – 20.050.",
]

fn plan_on_sheet(tab: BrowserTab) -> List<Text> { on_sheet(tab, ".job h3, #concessions li") }

test "a cavity that's barely out is requested, and only the others are welded" {
  tab = open_part([the_four()])
  expect open_cards(tab).filter(it => it.starts_with("The customer")) == [
    "The customer would have to accept 19.950 – 20.075 in cavity 2.",
    "The customer would have to accept 19.950 – 20.150 in cavities 3 and 4.",
  ]
  tab.click("Suggest a plan")
  expect standing(tab) == ["0", "and 1 under concession"]
  expect listed(tab) == [
    "Length 2 1 20.075 +0.025 20.075 Concession",
    "Length 3 1 20.076 +0.026 20.001 Fixed by plan",
    "Length 4 1 20.150 +0.100 20.001 Fixed by plan",
  ]
  expect plan_on_sheet(tab) == plan_for_the_four and on_sheet(tab, ".unsettled li").is_empty()
}

test "a doubt holds back a request in its own cavity only" {
  tab = open_part([the_four(first: 2)])
  tab.click("Check the readings")
  expect tab.texts(css(".readings tr:has(.doubtful) td:nth-child(2)")) == ["1"]
  tab.click("Corrections")
  tab.click("Suggest a plan")
  expect labels(tab) == ["Unsettled", "Concession", "Fixed by plan", "Fixed by plan"]
  expect plan_on_sheet(tab) == plan_for_the_four
  expect on_sheet(tab, ".unsettled li") == ["Length is still out of limits in cavity 1."]
}

// The four with a concession on Length, as the page saved it before requests were by cavity.
const saved_before = `{"setup":{"mold":"","part":"","material":"","round":1,"cavities":4,"shots":1,`
  + `"planned_shrinkage":0.50,"process_range":0.00},"dimensions":[{"id":1,"name":"Length",`
  + `"kind":"outer","limits":{"lower":19.950,"upper":20.050},"steel_name":"Insert 1",`
  + `"is_critical":false,"links":[],"steel_sizes":[[1,20.100],[2,20.175],[3,20.176],[4,20.250]],`
  + `"samples":[{"cavity":1,"shot":1,"size":20.000},{"cavity":2,"shot":1,"size":20.075},`
  + `{"cavity":3,"shot":1,"size":20.076},{"cavity":4,"shot":1,"size":20.150}]}],`
  + `"plan":{"removals":[],"process":0.00,"concessions":[1]}}`

test "an old concession covers every cavity, in the browser or in a file" {
  tab = if each(false, true) {
    open_saved(saved_before)
  } else {
    example = open_tab("/")
    choose_file(example, saved_before)
    example
  }

  expect labels(tab) == ["Concession", "Concession", "Concession"]
  expect plan_on_sheet(tab)
    == ["Length, cavities 2, 3 and 4: accept 19.950 – 20.150 in place of 19.950 – 20.050."]

  tab.click("Withdraw the request for cavity 4")
  tab.reload()
  expect labels(tab) == ["Concession", "Concession", "Unsettled"]
  expect plan_on_sheet(tab)
    == ["Length, cavities 2 and 3: accept 19.950 – 20.076 in place of 19.950 – 20.050."]
  expect tab.is_visible("Withdraw the request for cavity 1")
}

test "a row asks for its own cavity, and the rest of the plan leaves that cavity's steel alone" {
  tab = open_part([the_four()])
  tab.click("Ask for a concession in cavity 4")
  expect labels(tab) == ["Unsettled", "Unsettled", "Concession"]
  expect tab.is_focused("Withdraw the request for cavity 4")
  tab.click("Suggest the rest")
  expect plan_on_sheet(tab) == [
    "Weld 0.075 · Insert 1, cavity 3",
    "Length, cavities 2 and 4: accept 19.950 – 20.150 in place of 19.950 – 20.050.",
  ]
}

fn rows_that_can_ask(tab: BrowserTab) -> List<Bool> {
  List.filled_by(4, at => tab.is_visible("Ask for a concession in cavity {at + 1}"))
}

test "no row can ask where nothing misses, where there's a doubt, or for a critical dimension" {
  expect rows_that_can_ask(open_part([the_four()])) == [false, true, true, true]
  expect rows_that_can_ask(open_part([the_four(first: 2)])) == [false, true, true, true]
  expect rows_that_can_ask(open_part([Dimension { ..the_four(), is_critical: true }]))
    == List.filled(4, false)
}
