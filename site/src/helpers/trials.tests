// What a page test starts from: a trial, and a tab that has it open.
import json
import test_tabs { BrowserTab, css, open_blank_tab, open_tab }
import ../rules/dimension { Dimension }
import ../rules/fixtures { measured, with_steel }
import ../rules/plan { Plan }
import ../rules/process_search { ProcessRange }
import ../rules/trial { Setup, Trial }
import ../rules/units { Length }

// An outer dimension of 19.950 – 20.050, with a steel size and a list of shots for each cavity.
pub fn length(steel: List<Length>, shots: List<List<Length>>) -> Dimension {
  Dimension { ..with_steel(measured(1, :outer, 19.95, 20.05, shots), steel), name: "Length" }
}

// One cavity passes, one is just a small miss, one is just a large one, and one is far out.
pub fn the_four(first: Length = 20) -> Dimension {
  length([20.1, 20.175, 20.176, 20.25], [[first], [20.075], [20.076], [20.15]])
}

pub fn trial_of(setup: Setup, dimensions: List<Dimension>, plan: Plan = Plan {}) -> Trial {
  var trial = Trial(setup)
  for dimension in dimensions { trial.define(dimension) }
  trial.set_plan(plan)
  trial
}

// A first visit, which has the example, on the screen with this name.
pub fn open_example_at(screen: Str) -> BrowserTab {
  tab = open_tab("/")
  tab.click(screen)
  tab
}

// A visit to a browser that has kept this text as its trial.
pub fn open_saved(text: Str) -> BrowserTab {
  tab = open_blank_tab()
  tab.store(:local, "trial", text)
  tab.visit("/")
  tab
}

pub fn open_trial(trial: Trial) -> BrowserTab { open_saved(json.encode(trial)) }

// The trial has just the cavities and shots that the samples need. Its process can't be changed
// unless it's given a range.
pub fn open_part(dimensions: List<Dimension>, process_range: ProcessRange = 0) -> BrowserTab {
  samples = dimensions.flat_map(it => it.samples)
  cavities = samples.map(it => it.cavity).max() else panic("a part has samples")
  shots = samples.map(it => it.shot).max() else panic("a part has samples")
  setup = Setup { mold: "M-7", part: "Clip", material: "POM", cavities, shots, process_range }
  open_trial(trial_of(setup, dimensions))
}

// Nothing has been measured for Length, and the grid's cursor is on its first steel size.
pub fn open_grid(shots: Int, cavities: Int = 1) -> BrowserTab {
  tab = open_trial(trial_of(Setup { cavities, shots, process_range: 0 }, [length([], [])]))
  tab.click("Measurements")
  tab.click(css(".readings tr:not(:has(.repeated)) td:nth-child(3)"))
  tab
}
