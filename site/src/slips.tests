// Trials that have a mistyped size in them, from the Corrections screen to the toolroom's sheet.
import json
import test_tabs { BrowserTab, css, open_blank_tab }
import ./rules/dimension { Dimension }
import ./rules/fixtures { measured, with_steel }
import ./rules/trial { Setup, Trial }
import ./rules/units { Length }

with test_tabs

fn length(steel: List<Length>, cavities: List<List<Length>>) -> Dimension {
  Dimension { ..with_steel(measured(1, :outer, 19.95, 20.05, cavities), steel), name: "Length" }
}

fn open_with(setup: Setup, dimensions: List<Dimension>) -> BrowserTab {
  var trial = Trial(setup)
  for dimension in dimensions { trial.define(dimension) }
  tab = open_blank_tab()
  tab.store(:local, "trial", json.encode(trial))
  tab.visit("/")
  tab
}

// Replaces a cell of the grid, and comes back to the Corrections screen.
fn retype(tab: BrowserTab, cell: Str, size: Str) {
  tab.click("Measurements")
  tab.click(css("td", text: cell))
  tab.paste(css(".readings table"), size)
  tab.click("Corrections")
}

fn offered(tab: BrowserTab) -> List<Text> { tab.texts(css(".ways li:not(.closed) b")) }

fn listed(tab: BrowserTab) -> List<Text> { tab.texts(css(".failures tr:has(.badge)")) }

test "one mistyped shot in ten gives no shrinkage and no concession, until it's corrected" {
  shots: List<Length> = [20, 2, 20, 20, 20, 20, 20, 20, 20, 20]
  tab = open_with(Setup { cavities: 1, shots: 10 }, [length([20.1], [shots])])
  expect tab.texts(css("#shrinkage dd"))[0] == "No estimate"
  expect tab.has_text(css(".findings"), "check for a typing slip") and offered(tab).is_empty()
  tab.click("Suggest a plan")
  tab.click("Toolroom sheet")
  expect tab.count(css("#concessions")) == 0
  expect listed(tab) == ["Length 1 2 2.000 −17.950 2.000 Unsettled"]

  retype(tab, "2.000 out of limits", "20")
  expect tab.texts(css("#shrinkage dd"))[0] == "0.50%" and listed(tab).is_empty()
  expect not tab.has_text(css(".findings"), "check for a typing slip")
}
