// What "Suggest a plan" does with requests and answers.
import test_tabs { css, open_tab }
import ../helpers/shown {
  closed_cards, labels, listed, on_sheet, open_cards, plan_on_sheet, standing,
}
import ../helpers/steps { grant_limits, refuse }
import ../helpers/trials { length, open_part, the_four }
import ../rules/dimension { Dimension, Link }
import ../rules/fixtures { grant, measured, with_answer, with_steel }
import ../rules/units { Length }

with test_tabs

const plan_for_the_four: List<Text> = [
  "Weld 0.075 · Insert 1, cavity 3",
  "Weld 0.150 · Insert 1, cavity 4",
  "Length, cavity 2: accept 19.950 – 20.075 in place of 19.950 – 20.050.",
]

test "a cavity that's barely out is requested, and only the others are welded" {
  tab = open_part([the_four()])
  expect open_cards(tab).filter(it => it.starts_with("The customer")) == [
    "The customer would have to accept 19.950 – 20.075 in cavity 2.",
    "The customer would have to accept 19.950 – 20.150 in cavities 3 and 4.",
  ]
  tab.click("Suggest a plan")
  expect standing(tab) == ["0", "and 1 under concession"]
  expect listed(tab) == [
    "Length 2 1 20.075 +0.025 20.075 Concession",
    "Length 3 1 20.076 +0.026 20.001 Fixed by plan",
    "Length 4 1 20.150 +0.100 20.001 Fixed by plan",
  ]
  expect plan_on_sheet(tab) == plan_for_the_four and on_sheet(tab, ".unsettled li").is_empty()
}

test "a doubt holds back a request in its own cavity only" {
  tab = open_part([the_four(first: 2)])
  tab.click("Check the readings")
  expect tab.texts(css(".readings tr:has(.doubtful) td:nth-child(2)")) == ["1"]
  tab.click("Corrections")
  tab.click("Suggest a plan")
  expect labels(tab) == ["Unsettled", "Concession", "Fixed by plan", "Fixed by plan"]
  expect plan_on_sheet(tab) == plan_for_the_four
  expect on_sheet(tab, ".unsettled li") == ["Length is still out of limits in cavity 1."]
}

test "a row asks for its own cavity, and the rest of the plan leaves that cavity's steel alone" {
  tab = open_part([the_four()])
  tab.click("Ask for a concession in cavity 4")
  expect labels(tab) == ["Unsettled", "Unsettled", "Concession"]
  expect tab.is_focused("Withdraw the request for cavity 4")
  tab.click("Suggest the rest")
  expect plan_on_sheet(tab) == [
    "Weld 0.075 · Insert 1, cavity 3",
    "Length, cavities 2 and 4: accept 19.950 – 20.150 in place of 19.950 – 20.050.",
  ]
}

test "a sample on a granted limit needs no fix, and one a micron beyond is cut to the drawing" {
  set_time_limit(120s)
  tab = open_part([length([19.9], [[19.8]])])
  grant_limits(tab, "cavity 1", "19.8", "20.05")
  expect listed(tab) == ["Length 1 1 19.800 −0.150 19.800 Granted"]
  expect tab.texts(css(".dimensions .badge")) == ["Granted"]
  expect tab.count(css(".ways")) == 0 and tab.is_disabled("Suggest a plan")

  beyond = open_part([length([19.9], [[19.799]])])
  grant_limits(beyond, "cavity 1", "19.8", "20.05")
  expect labels(beyond) == ["Unsettled"]
    and open_cards(beyond) == ["Cut 0.200", "Insert 1, in cavity 1."]
  beyond.click("Suggest a plan")
  expect listed(beyond) == ["Length 1 1 19.799 −0.151 19.998 Fixed by plan"]
  expect on_sheet(beyond, ".job tbody tr:has(b)") == ["1 19.900 20.100 19.799 19.998"]
}

test "a floor's grant gives a cut no more room, and a height's lets a smaller one settle it" {
  height = with_steel(measured(1, :outer, 11.95, 12.05, [[11.9]]), [11.96])
  floor = Dimension {
    ..with_steel(measured(2, :outer, 1.45, 1.55, [[1.53]]), [1.538]),
    steel_name: none,
    links: [Link { source: 1, share: 100 }],
  }

  tab = open_part([height, with_answer(floor, [1], grant(1.45, 1.65))])
  refuse(tab, "cavity 1")
  tab.click("Suggest a plan")
  expect open_cards(tab).is_empty() and labels(tab) == ["Unsettled"]

  grant_limits(tab, "cavity 1", "11.91", "12.05")
  expect open_cards(tab)
    == ["Cut 0.015", "Insert 1, in cavity 1. It reaches only the granted limits in cavity 1."]
  tab.click("Suggest a plan")
  expect listed(tab) == ["Size 1 1 1 11.900 −0.050 11.915 Granted"]
  expect tab.texts(css(".dimensions .badge")) == ["Granted", "Passes"]
  expect on_sheet(tab, ".job tbody tr:has(b)") == ["1 11.960 11.975 11.900 11.915"]
}

test "the example's height is granted less than was asked, and one small cut does the rest" {
  set_time_limit(120s)
  tab = open_tab("/")
  tab.click("Suggest a plan")
  planned = on_sheet(tab, ".job h3")
  tab.click("Work on Height")
  grant_limits(tab, "all cavities", "11.94", "12.05")
  expect standing(tab) == ["6", "and 6 granted"]
  tab.click("Suggest the rest")
  expect standing(tab) == ["0", "and 12 granted"]
  expect tab.texts(css(".dimensions .badge"))[4..6] == ["Granted", "Passes"]
  tab.click("Toolroom sheet")
  tab.set_printing(true)
  headings = tab.texts(css(".job h3"))
  expect headings.filter(it => not planned.has(it)) == ["Cut 0.005 · Cavity floor, all cavities"]
  expect headings.size == planned.size + 1 and labels(tab).size == 40
  expect tab.has_text(css("#process"), "from 0.62% to 0.55%")
}

// A fix for one of these two can carry the other from one side of its limits to the other.
fn width_of_30(steel: Length, shot: Length) -> Dimension {
  Dimension { ..with_steel(measured(1, :outer, 29.95, 30.05, [[shot]]), [steel]), name: "Width" }
}

fn length_of_250(steel: Length, shot: Length) -> Dimension {
  Dimension { ..with_steel(measured(2, :outer, 249.95, 250.05, [[shot]]), [steel]), name: "Length" }
}

test "two dimensions that are both too small are settled with no weld and no request" {
  set_time_limit(120s)
  long = each(length_of_250(251.125, 249.87), length_of_250(251.105, 249.85))
  tab = open_part([width_of_30(30.075, 29.925), long], process_range: 0.1)
  tab.click("Suggest a plan")
  expect labels(tab) == ["Fixed by plan", "Fixed by plan"]
  expect on_sheet(tab, ".job h3, #concessions li").map(it => it.cut(' ').0) == ["Cut"]
}

test "a granted length isn't packed out of its grant to save a cut in the width" {
  set_time_limit(120s)
  granted = with_answer(length_of_250(251.125, 249.87), [1], grant(249.87, 250.05))
  tab = open_part([width_of_30(30.075, 29.925), granted], process_range: 0.1)
  expect closed_cards(tab) == ["No process change", "It would leave Length out of limits."]
  tab.click("Suggest a plan")
  expect labels(tab) == ["Fixed by plan", "Granted"]
  expect on_sheet(tab, "#process, .job h3, .job tbody tr:has(b), #concessions li") == [
    "Run the next trial at the same settings.",
    "Cut 0.075 · Insert 1, cavity 1",
    "1 30.075 30.150 29.925 30.000",
  ]
}

test "a length may still be carried from needing a weld to needing a cut" {
  set_time_limit(120s)
  tab = open_part([width_of_30(30.226, 30.075), length_of_250(251.387, 250.13)], process_range: 0.1)
  tab.click("Suggest a plan")
  expect on_sheet(tab, "#process")[0]
    .starts_with("Pack less, to take the shrinkage from 0.50% to 0.60%.")
  expect on_sheet(tab, ".job h3") == ["Cut 0.120 · Insert 2, cavity 1"]
}

test "a height isn't cut if that would carry a granted floor out past its other limit" {
  set_time_limit(120s)
  height = with_steel(measured(1, :outer, 11.95, 12.05, [[11.73]]), [11.79])
  floor = Dimension {
    ..with_steel(measured(2, :outer, 1.45, 1.55, [[1.34]]), [1.347]),
    name: "Floor",
    steel_name: none,
    links: [Link { source: 1, share: 100 }],
  }

  tab = open_part([
    Dimension { ..height, name: "Height" },
    with_answer(floor, [1], grant(1.3, 1.55)),
  ])
  expect open_cards(tab)
    == ["Ask for a concession", "The customer would have to accept 11.730 – 12.050 in cavity 1."]
  expect closed_cards(tab)[..2]
    == ["No cut", "Insert 1, in cavity 1: enough to settle this would leave Floor out of limits."]
  tab.click("Suggest a plan")
  expect listed(tab)
    == ["Height 1 1 11.730 −0.220 11.730 Concession", "Floor 1 1 1.340 −0.110 1.340 Granted"]
}
