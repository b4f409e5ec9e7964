import test_tabs { BrowserTab, css }
import ../helpers/shown { labels }
import ../helpers/trials { open_trial }
import ../rules/dimension { Dimension }
import ../rules/fixtures { measured }
import ../rules/plan { Plan }
import ../rules/trial { Setup, Trial }

with test_tabs

// Has each outcome and each note that the list can show, a long name and the largest size.
fn open_widest() -> BrowserTab {
  var trial = Trial(Setup { cavities: 1 })
  trial.define(measured(1, :outer, 9.95, 10.05, [[9.94, 10, 10.04]]))
  trial.define(measured(2, :outer, 9.95, 10.05, [[10.06]]))
  largest = measured(3, :outer, 9.95, 10.05, [[10_000]])
  trial.define(Dimension { ..largest, name: "Width across the two latch hooks" })
  var plan = Plan { requests: Set.of([(2, 1)]) }
  plan.set_removal(1, [1], 0.02)
  trial.set_plan(plan)

  tab = open_trial(trial)
  expect labels(tab) == ["Fixed by plan", "Pushed out", "Concession", "Unsettled"]
  expect tab.is_visible("Average passes") and tab.is_visible("Was passing")
  tab
}

fn is_cut_off(tab: BrowserTab) -> Bool {
  tab.overflows_horizontally(css(".failures :is(td, th, th *)"))
}

test "no cell of the list is cut off, on either screen, however wide the window is" {
  tab = open_widest()
  for screen in ["Corrections", "Toolroom sheet"] {
    tab.click(screen)
    for width in [360, 768, 1024, 1366, 1920] {
      tab.resize(width, 3000)
      expect not is_cut_off(tab)
      expect width < 1024 or not tab.overflows_horizontally(css(".failures"))
    }
  }
}

test "no cell of the list is cut off on a sheet of A4" {
  tab = open_widest()
  tab.click("Toolroom sheet")
  tab.resize(718, 1000)
  tab.set_printing(true)
  expect not is_cut_off(tab) and not tab.overflows_horizontally(css(".failures"))
}
