// Steel sizes that are a little off, from the Corrections screen to the toolroom's sheet.
import test_tabs { css, open_tab }
import ../helpers/shown { gap_warnings }
import ../helpers/steps { paste_over, replace_trial }
import ../helpers/trials { open_example_at, trial_of }
import ../rules/dimension { Kind }
import ../rules/fixtures { measured, plans, with_steel }
import ../rules/trial { Setup, Trial }
import ../rules/units { Length, Mm }

with test_tabs

fn odd_gap_line(name: Str, cavity: Int, gap: Str, median: Str) -> Text {
  "{name} has a gap of {gap} in cavity {cavity}, against a median of {median}. Check the steel size and the shots before any work."
}

test "a steel size with two digits swapped is warned of, and the plan is the same" {
  tab = open_tab("/")
  expect tab.count(css(".odd-gaps, .doubts")) == 0
  paste_over(tab, "42.150", [["42.510"]])
  tab.click("Work on Height")
  due = odd_gap_line("Outer width", 1, "0.622", "0.261")
  expect gap_warnings(tab) == [due] and tab.count(css(".doubts")) == 0

  tab.click("Suggest a plan")
  tab.click("Toolroom sheet")
  tab.set_printing(true)
  expect tab.texts(css(".job h3")).has("Cut 0.080 · Cavity side walls, all cavities")
  expect tab.texts(css(".job tbody tr:has(b)")).any(row => row.starts_with("1 42.510 42.590 "))
  expect gap_warnings(tab) == [due]
  expect tab.bounding_box(css(".odd-gaps")).y < tab.bounding_box(css("h2", text: "Steel work")).y
}

fn three_cavities(second_steel: Length) -> Trial {
  size = measured(1, :outer, 19.95, 20.05, [[20], [20], [20]])
  trial_of(Setup { cavities: 3, shots: 1 }, [with_steel(size, [20.1, second_steel, 20.1])])
}

test "a gap that's 0.100 from the median isn't odd, and a micron more is, though nothing fails" {
  tab = open_example_at("Toolroom sheet")
  replace_trial(tab, three_cavities(20.2))
  expect tab.count(css(".odd-gaps")) == 0
  replace_trial(tab, three_cavities(20.201))
  expect gap_warnings(tab) == [odd_gap_line("Size 1", 2, "0.201", "0.100")]
  expect tab.is_visible("No sample is outside its limits.")
}

// The first three cavities differ in size, but each has a gap of 0.150. The other three have no gap
// to go by: one is doubtful, one has no samples, and one has no steel size.
fn part_with_slip(slipped_id: Int, cavity: Int, slip: Mm) -> Trial {
  shots: List<List<Length>> = [[19.99, 20.01], [19.7], [20.3], [12], [], [20]]
  var trial = Trial(Setup { cavities: 6, shots: 2 })
  for id in 1..=2 {
    var steel: List<Length> = [20.15, 19.85, 20.45, 20.15, 21]
    if id == slipped_id { steel[cavity - 1] += slip }
    kind = if id == 1 { Kind.outer } else { Kind.hole }
    trial.define(with_steel(measured(id, kind, 19.95, 20.05, shots), steel))
  }

  trial
}

test "the sheet names any steel size that's over 0.100 off, and no other, whatever the plan" {
  set_time_limit(180s)
  slips: List<Mm> = [-0.36, -0.101, -0.1, 0.1, 0.101]
  tab = open_example_at("Toolroom sheet")
  for (id, cavity) in [(1, 1), (1, 3), (2, 2), (2, 3)] {
    for slip in slips {
      var trial = part_with_slip(id, cavity, slip)
      due = odd_gap_line("Size {id}", cavity, "{slip + 0.15}", "0.150")
      for plan in plans() {
        trial.set_plan(plan)
        replace_trial(tab, trial)
        expect gap_warnings(tab) == if slip.abs() > 0.1 { [due] } else { [] }
        expect tab.count(css(".doubts li")) == 2
      }
    }
  }
}
