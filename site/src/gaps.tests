// Steel sizes that are a little off, from the Corrections screen to the toolroom's sheet.
import json
import test_tabs { BrowserTab, css, open_tab }
import ./rules/fixtures { measured, with_steel }
import ./rules/trial { Setup, Trial }
import ./rules/units { Length }

with test_tabs

fn warnings(tab: BrowserTab) -> List<Text> { tab.texts(css(".odd-gaps li")) }

fn warning(name: Str, cavity: Int, gap: Str, median: Str) -> Text {
  "{name} has a gap of {gap} in cavity {cavity}, against a median of {median}. Check the steel size and the shots before any work."
}

test "a steel size with two digits swapped is warned of, and the plan is the same" {
  tab = open_tab("/")
  expect tab.count(css(".odd-gaps, .doubts")) == 0
  tab.click("Measurements")
  tab.click(css("td", text: "42.150"))
  tab.paste(css(".readings table"), "42.510")
  tab.click("Corrections")
  tab.click("Work on Height")
  due = warning("Outer width", 1, "0.622", "0.261")
  expect warnings(tab) == [due] and tab.count(css(".doubts")) == 0

  tab.click("Suggest a plan")
  tab.click("Toolroom sheet")
  tab.set_printing(true)
  expect tab.texts(css(".job h3")).has("Cut 0.080 · Cavity side walls, all cavities")
  expect tab.texts(css(".job tbody tr:has(b)")).any(row => row.starts_with("1 42.510 42.590 "))
  expect warnings(tab) == [due]
  expect tab.bounding_box(css(".odd-gaps")).y < tab.bounding_box(css("h2", text: "Steel work")).y
}

fn three_cavities(second_steel: Length) -> Trial {
  var trial = Trial(Setup { cavities: 3, shots: 1 })
  length = measured(1, :outer, 19.95, 20.05, [[20], [20], [20]])
  trial.define(with_steel(length, [20.1, second_steel, 20.1]))
  trial
}

test "a gap that's 0.100 from the median isn't odd, and a micron more is, though nothing fails" {
  tab = open_tab("/")
  tab.click("Toolroom sheet")
  tab.store(:local, "trial", json.encode(three_cavities(20.2)))
  expect tab.count(css(".odd-gaps")) == 0
  tab.store(:local, "trial", json.encode(three_cavities(20.201)))
  expect warnings(tab) == [warning("Size 1", 2, "0.201", "0.100")]
  expect tab.is_visible("No sample is outside its limits.")
}
