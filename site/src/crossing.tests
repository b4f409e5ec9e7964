// A fix for one dimension can carry another from one side of its limits to the other.
import test_tabs
import ./helpers/shown { closed_cards, labels, listed, on_sheet, open_cards }
import ./helpers/trials { open_part }
import ./rules/dimension { Dimension, Link }
import ./rules/fixtures { grant, measured, with_answer, with_steel }
import ./rules/units { Length }

with test_tabs

fn width_of_30(steel: Length, shot: Length) -> Dimension {
  Dimension { ..with_steel(measured(1, :outer, 29.95, 30.05, [[shot]]), [steel]), name: "Width" }
}

fn length_of_250(steel: Length, shot: Length) -> Dimension {
  Dimension { ..with_steel(measured(2, :outer, 249.95, 250.05, [[shot]]), [steel]), name: "Length" }
}

test "two dimensions that are both too small are settled with no weld and no request" {
  set_time_limit(120s)
  long = each(length_of_250(251.125, 249.87), length_of_250(251.105, 249.85))
  tab = open_part([width_of_30(30.075, 29.925), long], process_range: 0.1)
  tab.click("Suggest a plan")
  expect labels(tab) == ["Fixed by plan", "Fixed by plan"]
  expect on_sheet(tab, ".job h3, #concessions li").map(it => it.cut(' ').0) == ["Cut"]
}

test "a granted length isn't packed out of its grant to save a cut in the width" {
  set_time_limit(120s)
  granted = with_answer(length_of_250(251.125, 249.87), [1], grant(249.87, 250.05))
  tab = open_part([width_of_30(30.075, 29.925), granted], process_range: 0.1)
  expect closed_cards(tab) == ["No process change", "It would leave Length out of limits."]
  tab.click("Suggest a plan")
  expect labels(tab) == ["Fixed by plan", "Granted"]
  expect on_sheet(tab, "#process, .job h3, .job tbody tr:has(b), #concessions li") == [
    "Run the next trial at the same settings.",
    "Cut 0.075 · Insert 1, cavity 1",
    "1 30.075 30.150 29.925 30.000",
  ]
}

test "a length may still be carried from needing a weld to needing a cut" {
  set_time_limit(120s)
  tab = open_part([width_of_30(30.226, 30.075), length_of_250(251.387, 250.13)], process_range: 0.1)
  tab.click("Suggest a plan")
  expect on_sheet(tab, "#process")[0]
    .starts_with("Pack less, to take the shrinkage from 0.50% to 0.60%.")
  expect on_sheet(tab, ".job h3") == ["Cut 0.120 · Insert 2, cavity 1"]
}

test "a height isn't cut if that would carry a granted floor out past its other limit" {
  set_time_limit(120s)
  height = with_steel(measured(1, :outer, 11.95, 12.05, [[11.73]]), [11.79])
  floor = Dimension {
    ..with_steel(measured(2, :outer, 1.45, 1.55, [[1.34]]), [1.347]),
    name: "Floor",
    steel_name: none,
    links: [Link { source: 1, share: 100 }],
  }

  tab = open_part([
    Dimension { ..height, name: "Height" },
    with_answer(floor, [1], grant(1.3, 1.55)),
  ])
  expect open_cards(tab)
    == ["Ask for a concession", "The customer would have to accept 11.730 – 12.050 in cavity 1."]
  expect closed_cards(tab)[..2]
    == ["No cut", "Insert 1, in cavity 1: enough to settle this would leave Floor out of limits."]
  tab.click("Suggest a plan")
  expect listed(tab)
    == ["Height 1 1 11.730 −0.220 11.730 Concession", "Floor 1 1 1.340 −0.110 1.340 Granted"]
}
