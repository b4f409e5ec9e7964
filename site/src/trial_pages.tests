// What the page tests of requests and answers share.
import json
import test_tabs { BrowserTab, css, open_blank_tab }
import ./rules/advice { ProcessRange }
import ./rules/dimension { Dimension }
import ./rules/fixtures { measured, with_steel }
import ./rules/trial { Setup, Trial }
import ./rules/units { Length }

pub fn length(steel: List<Length>, samples: List<Length>) -> Dimension {
  shots: List<List<Length>> = samples.map(size => [size])
  Dimension { ..with_steel(measured(1, :outer, 19.95, 20.05, shots), steel), name: "Length" }
}

// One cavity passes, one is just a small miss, one is just a large one, and one is far out.
pub fn the_four(first: Length = 20) -> Dimension {
  length([20.1, 20.175, 20.176, 20.25], [first, 20.075, 20.076, 20.15])
}

pub fn open_saved(text: Str) -> BrowserTab {
  tab = open_blank_tab()
  tab.store(:local, "trial", text)
  tab.visit("/")
  tab
}

// A trial of one shot, whose process can't be changed unless it's given a range.
pub fn open_part(dimensions: List<Dimension>, process_range: ProcessRange = 0) -> BrowserTab {
  cavities = dimensions[0].steel_sizes.size
  setup = Setup { mold: "M-7", part: "Clip", material: "POM", cavities, shots: 1, process_range }
  var trial = Trial(setup)
  for dimension in dimensions { trial.define(dimension) }
  open_saved(json.encode(trial))
}

pub fn open_file(tab: BrowserTab, text: Str) {
  tab.add_file("trial.json", "application/json", text.bytes)
  tab.type(css("input[type=file]"), "trial.json")
}

pub fn offers(tab: BrowserTab) -> List<Text> {
  tab.texts(css(".ways li:not(.closed) > :not(button)"))
}

pub fn listed(tab: BrowserTab) -> List<Text> { tab.texts(css(".failures tr:has(.badge)")) }

pub fn labels(tab: BrowserTab) -> List<Text> { tab.texts(css(".failures .badge")) }

pub fn standing(tab: BrowserTab) -> List<Text> { tab.texts(css("#after-the-plan dd")) }

pub fn refuse(tab: BrowserTab, cavities: Str) {
  tab.click("Customer’s answer for {cavities}")
  tab.type("Answer", "refused")
  tab.click("Save")
}

pub fn grant_limits(tab: BrowserTab, cavities: Str, lower: Str, upper: Str) {
  tab.click("Customer’s answer for {cavities}")
  tab.type("Lower limit, mm", lower)
  tab.type("Upper limit, mm", upper)
  tab.click("Save")
}

// Reads the toolroom's sheet, and comes back to the Corrections screen.
pub fn on_sheet(tab: BrowserTab, selector: Str) -> List<Text> {
  tab.click("Toolroom sheet")
  found = tab.texts(css(selector))
  tab.click("Corrections")
  found
}
