// A long table draws only the rows in view, so these check that the printout still gets them all.
import test_tabs { BrowserTab, css }
import ../helpers/shown { listed }
import ../helpers/steps { replace_trial }
import ../helpers/trials { open_example_at }
import ../rules/fixtures { measured, with_steel }
import ../rules/plan { Plan }
import ../rules/trial { Setup, Trial }
import ../rules/units { Length }

with test_tabs

// Every sample is too small, and every cavity of every dimension is to be cut.
fn open_sheet(dimensions: Int, setup: Setup) -> BrowserTab {
  shots = List.filled(setup.cavities, List.filled(setup.shots, Length(9.9)))
  steel = List.filled(setup.cavities, Length(9.9))
  var trial = Trial(setup), plan = Plan {}
  for id in 1..=dimensions {
    trial.define(with_steel(measured(id, :outer, 9.95, 10.05, shots), steel))
    plan.set_removal(id, setup.cavity_numbers(), 0.1)
  }

  trial.set_plan(plan)
  tab = open_example_at("Toolroom sheet")
  replace_trial(tab, trial)
  tab
}

fn expect_whole_printout(tab: BrowserTab, dimensions: Int, setup: Setup) {
  var failures = List<Text>(), sizes = List<Text>()
  for id in 1..=dimensions {
    for cavity in 1..=setup.cavities {
      sizes.push("{cavity} 9.900 10.000 9.900 10.000")
      for shot in 1..=setup.shots {
        failures.push("Size {id} {cavity} {shot} 9.900 −0.050 10.000 Fixed by plan")
      }
    }
  }

  tab.set_printing(true)
  printed = listed(tab)
  expect printed.size == failures.size
  expect printed == failures
  expect tab.texts(css(".job tbody tr:has(b)")) == sizes

  // A table that scrolled inside its box would have its rows drawn, and still lose them on paper.
  for table in [".failures", ".job:last-child"] {
    expect tab.bounding_box(css(table)).height >= tab.bounding_box(css("{table} table")).height
  }
}

test "a printout has each of 640 failing samples and each cavity of each job, wherever it's scrolled" {
  set_time_limit(120s)
  setup = Setup { cavities: 64, shots: 5 }
  tab = open_sheet(2, setup)
  expect_whole_printout(tab, 2, setup)
  tab.set_printing(false)
  tab.scroll_by(css("html"), 0, 12_000)
  expect_whole_printout(tab, 2, setup)
}

// With the jobs' 1,000 rows, this is the longest sheet that's left to the printout to fill in.
test "a printout has each of 9,000 failing samples" {
  set_time_limit(600s)
  setup = Setup { cavities: 125, shots: 9 }
  expect_whole_printout(open_sheet(8, setup), 8, setup)
}

test "a printout loses no row when the samples and the jobs only pass 10,000 together" {
  set_time_limit(600s)
  setup = Setup { cavities: 128, shots: 9 }
  expect_whole_printout(open_sheet(8, setup), 8, setup)
}

test "a printout has each of 10,240 failing samples" {
  set_time_limit(600s)
  setup = Setup { cavities: 128, shots: 10 }
  expect_whole_printout(open_sheet(8, setup), 8, setup)
}

test "a sheet with no failing samples says so" {
  expect open_sheet(0, Setup {}).is_visible("No sample is outside its limits.")
}
