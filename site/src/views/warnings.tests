// Trials that have a mistyped size in them, from the Corrections screen to the toolroom's sheet.
import test_tabs { css, open_tab }
import ../helpers/shown {
  closed_cards, doubt_warnings, gap_warnings, jobs, listed, open_titles, standing,
}
import ../helpers/steps { cell_showing, change_steel, paste_over, replace_trial, set_limits }
import ../helpers/trials { length, open_example_at, open_part, trial_of }
import ../rules/dimension { Dimension, Kind, Link }
import ../rules/fixtures { measured, plans, record, with_steel }
import ../rules/trial { Setup, Trial }
import ../rules/units { FineLength, Mm }

with test_tabs

test "one mistyped shot in ten gives no shrinkage and no concession, until it's corrected" {
  shots: List<Length> = [20, 2, 20, 20, 20, 20, 20, 20, 20, 20]
  tab = open_part([length([20.1], [shots])], process_range: 0.1)
  expect tab.texts(css("#shrinkage dd"))[0] == "No estimate"
  expect tab.has_text(css(".findings"), "check for a typing slip") and open_titles(tab).is_empty()
  tab.click("Suggest a plan")
  tab.click("Toolroom sheet")
  expect tab.count(css("#concessions")) == 0
  expect listed(tab) == ["Length 1 2 2.000 −17.950 2.000 Unsettled"]
  expect doubt_warnings(tab) == [
    "Length is doubtful in cavity 1: the steel is 20.100, the lower limit is 19.950 and the upper limit is 20.050, but shot 2 is 2.000.",
  ]

  tab.click("Corrections")
  paste_over(tab, "2.000 out of limits", [["20"]])
  expect tab.texts(css("#shrinkage dd"))[0] == "0.50%" and listed(tab).is_empty()
  expect not tab.has_text(css(".findings"), "check for a typing slip")
  tab.click("Toolroom sheet")
  expect tab.count(css(".doubts")) == 0
}

test "a mistyped cavity gets no cut unless it's set by hand, and the next one gets its own" {
  tab = open_part([length([20.1, 20.1, 20.1], [[20], [12], [19.9]])], process_range: 0.1)
  expect tab.texts(css("#shrinkage dd"))[0] == "0.75%"
  expect open_titles(tab) == ["Cut 0.100", "Ask for a concession"]
  expect tab.is_visible("The customer would have to accept 19.900 – 20.050 in cavity 3.")
  expect closed_cards(tab) == [
    "No cut or weld",
    "Insert 1: work here would move Length, which is doubtful in cavity 2. Check its readings first.",
    "No process change",
    "Nothing within ±0.10% of shrinkage brings every sample in.",
    "No concession",
    "This dimension is doubtful in cavity 2, so check its readings first.",
  ]
  tab.click("Suggest a plan")
  expect standing(tab)[0] == "1"
  tab.click("Toolroom sheet")
  suggested: List<Text> = ["Cut 0.100 · Insert 1, cavity 3", "3 20.100 20.200 19.900 19.999"]
  expect jobs(tab) == suggested and tab.count(css("#concessions")) == 0
  expect listed(tab) == [
    "Length 2 1 12.000 −7.950 12.000 Unsettled",
    "Length 3 1 19.900 −0.050 19.999 Fixed by plan",
  ]
  due = "Length is doubtful in cavity 2: the steel is 20.100, the lower limit is 19.950 and the upper limit is 20.050, but shot 1 is 12.000."
  expect doubt_warnings(tab) == [due]

  tab.click("Corrections")
  change_steel(tab, "Cavity 2", "0.5")
  tab.click("Suggest the rest")
  tab.click("Toolroom sheet")
  expect jobs(tab)
    == ["Cut 0.500 · Insert 1, cavity 2", "2 20.100 20.600 12.000 12.496"] + suggested
  tab.set_printing(true)
  expect doubt_warnings(tab) == [due]
  expect tab.bounding_box(css(".doubts")).y < tab.bounding_box(css("h2", text: "Steel work")).y
}

test "a mistyped hole doesn't have its core pin cut to less than nothing" {
  hole = with_steel(measured(1, :hole, 0.95, 1.05, [[3]]), [1])
  tab = open_part([hole], process_range: 0.1)
  expect open_titles(tab).is_empty()
  tab.click("Suggest a plan")
  expect tab.is_disabled("Clear the plan") and standing(tab)[0] == "1"
  tab.click("Toolroom sheet")
  expect doubt_warnings(tab) == [
    "Size 1 is doubtful in cavity 1: the steel is 1.000, the lower limit is 0.950 and the upper limit is 1.050, but shot 1 is 3.000.",
  ]
}

test "a mistyped steel size gets no cut, until it's corrected" {
  tab = open_part([length([2.01], [[19.9]])], process_range: 0.1)
  expect open_titles(tab).is_empty()

  paste_over(tab, "2.010", [["20.1"]])
  tab.click("Suggest a plan")
  tab.click("Toolroom sheet")
  expect jobs(tab) == ["Cut 0.100 · Insert 1, cavity 1", "1 20.100 20.200 19.900 19.999"]
  expect doubt_warnings(tab).is_empty()
}

test "clearing the steel size ends the doubt" {
  tab = open_part([length([2.01], [[19.9]])], process_range: 0.1)
  expect doubt_warnings(tab).size == 1
  tab.click("Check the readings")
  tab.click(cell_showing("2.010"))
  tab.press("delete")
  tab.click("Corrections")
  expect doubt_warnings(tab).is_empty() and open_titles(tab)[0] == "Cut 0.100"
}

test "a height isn't cut while the floor that it would move is mistyped" {
  height = Dimension {
    ..with_steel(measured(1, :outer, 11.95, 12.05, [[11.9]]), [12]),
    name: "Height",
    is_critical: true,
  }

  floor = Dimension {
    ..with_steel(measured(2, :outer, 1.45, 1.55, [[0.154]]), [1.55]),
    name: "Floor",
    is_critical: true,
    steel_name: none,
    links: [Link { source: 1, share: 100 }],
  }

  tab = open_part([height, floor], process_range: 0.1)
  expect tab.attribute(css("#bench"), "aria-label") == some("Height")
  expect doubt_warnings(tab) == [
    "Floor is doubtful in cavity 1: the steel is 1.550, the lower limit is 1.450 and the upper limit is 1.550, but shot 1 is 0.154.",
  ]
  expect open_titles(tab).is_empty()
  expect closed_cards(tab)[1]
    == "Insert 1: work here would move Floor, which is doubtful in cavity 1. Check its readings first."
  tab.click("Suggest a plan")
  expect tab.is_disabled("Clear the plan") and standing(tab)[0] == "2"
}

test "the sheet warns of a sample that passes, if it's over a tenth from its steel" {
  passing = with_steel(measured(1, :outer, 17.95, 18.05, [[18], [17.999]]), [20, 20])
  tab = open_part([passing], process_range: 0.1)
  tab.click("Toolroom sheet")
  expect listed(tab).is_empty()
  expect doubt_warnings(tab)
    == ["Size 1 is doubtful in cavity 2: the steel is 20.000, but shot 1 is 17.999."]
}

test "a concession that was planned before the slip stays, and is printed under the warning" {
  tab = open_part([length([20.1], [[20.075]])], process_range: 0.1)
  tab.click("Suggest a plan")
  paste_over(tab, "20.100", [["2.01"]])
  expect tab.is_visible("Withdraw the concession") and not closed_cards(tab).has("No concession")
  tab.click("Toolroom sheet")
  expect tab.texts(css(".doubts li, #concessions li")) == [
    "Length is doubtful in cavity 1: the steel is 2.010, but shot 1 is 20.075.",
    "Length, cavity 1: accept 19.950 – 20.075 in place of 19.950 – 20.050.",
  ]
}

// Each bit of `slips` puts a slip in one cavity of one dimension. Gives the warnings that are due.
// The first dimension's slips break both rules. The second's break one each, and its samples pass.
fn mistype(edit trial: Trial, slips: Int) -> List<Text> {
  both = "the steel is 20.100, the lower limit is 19.950 and the upper limit is 20.050, but shot 1 is 2.000 and shot 3 is 200.000"
  places: List<(Int, Int, Length, List<FineLength?>, Text)> = [
    (1, 1, 20.1, [2, 19.9, 200], both),
    (1, 2, 20.1, [2, 19.9, 200], both),
    (2, 1, 18, [20, 19.8, 20], "the steel is 18.000, but shot 1 is 20.000 and shot 3 is 20.000"),
    (2, 2, 20.1, [20, 19.05, 20], "the upper limit is 21.000, but shot 2 is 19.050"),
  ]

  var due = List<Text>()
  for bit, (id, cavity, steel, shots, readings) in places {
    if (slips >> bit) & 1 == 0 {
      record(edit trial, id, cavity, 20.1, [20, 19.9, 20])
      continue
    }

    record(edit trial, id, cavity, steel, shots)
    due.push("Size {id} is doubtful in cavity {cavity}: {readings}.")
  }

  due
}

test "the sheet names each doubtful dimension and cavity, and no other, whatever the plan" {
  set_time_limit(120s)
  var trial = Trial(Setup { cavities: 2 })
  trial.define(measured(1, :outer, 19.95, 20.05, []))
  trial.define(Dimension { ..measured(2, :hole, 19, 21, []), steel_name: none })
  tab = open_example_at("Toolroom sheet")
  for slips in 0..16 {
    due = mistype(edit trial, slips)
    for plan in plans() {
      trial.set_plan(plan)
      replace_trial(tab, trial)
      expect doubt_warnings(tab) == due
      expect listed(tab).count(line => line.contains(" 200.000 +")) == (slips & 3).count_ones()
    }
  }
}

test "a mistyped limit gets the boss no cut and no concession, until it's corrected" {
  set_time_limit(120s)
  tab = open_tab("/")
  set_limits(tab, "Screw boss", "5", "50.8")
  tab.click("Suggest a plan")
  expect standing(tab)[0] == "1"
  due: List<Text> = [
    "Screw boss is doubtful in cavity 1: the upper limit is 50.800, but shot 1 is 5.036, shot 2 is 5.044 and shot 3 is 5.040.",
    "Screw boss is doubtful in cavity 2: the upper limit is 50.800, but shot 1 is 5.012, shot 2 is 4.991 and shot 3 is 5.009.",
    "Screw boss is doubtful in cavity 3: the upper limit is 50.800, but shot 1 is 5.034, shot 2 is 5.041 and shot 3 is 5.037.",
    "Screw boss is doubtful in cavity 4: the upper limit is 50.800, but shot 1 is 5.043, shot 2 is 5.038 and shot 3 is 5.045.",
  ]
  expect doubt_warnings(tab) == due
  tab.click("Toolroom sheet")
  expect doubt_warnings(tab) == due
  expect tab.has_text(css("#process"), "from 0.62% to 0.55%")
  others: List<Text> = [
    "Weld 0.065 · Latch core, cavity 3",
    "Cut 0.080 · Cavity side walls, all cavities",
  ]
  expect tab.texts(css(".job h3")) == others and tab.texts(css("#concessions b")) == ["Height"]
  tab.set_printing(true)
  expect listed(tab).filter(line => line.ends_with("Unsettled"))
    == ["Screw boss 2 2 4.991 −0.009 Average passes 4.994 Unsettled"]
  tab.set_printing(false)

  tab.click("Corrections")
  set_limits(tab, "Screw boss", "5", "5.08")
  expect doubt_warnings(tab).is_empty()
  tab.click("Suggest the rest")
  tab.click("Toolroom sheet")
  expect tab.texts(css(".job h3")) == others + ["Cut 0.035 · Boss pocket, cavity 2"]
}

test "a hole with mistyped limits is doubtful, with its steel size or without" {
  hole = with_steel(measured(1, :hole, 0.09, 0.11, [[0.995]]), [1])
  tab = open_part([hole], process_range: 0.1)
  expect open_titles(tab).is_empty() and tab.texts(css("#shrinkage dd"))[0] == "No estimate"
  tab.click("Toolroom sheet")
  due = "Size 1 is doubtful in cavity 1: the lower limit is 0.090 and the upper limit is 0.110, but shot 1 is 0.995."
  expect doubt_warnings(tab) == [due]

  tab.click("Measurements")
  tab.click(cell_showing("1.000"))
  tab.press("delete")
  expect tab.count(cell_showing("1.000")) == 0
  tab.click("Corrections")
  expect doubt_warnings(tab) == [due] and open_titles(tab).is_empty()

  tab.click("Check the limits")
  expect tab.is_visible("Edit Size 1")
  set_limits(tab, "Size 1", "0.99", "1.01")
  tab.click("Corrections")
  expect doubt_warnings(tab).is_empty() and listed(tab).is_empty()
}

test "the sheet warns of a passing sample that's over 0.500 and over a tenth from a limit" {
  rib = Dimension { ..measured(1, :outer, 1.9, 2.5, [[2], [1.999]]), name: "Rib" }
  span = Dimension { ..measured(2, :outer, 19.9, 22, [[20], [19.999]]), name: "Span" }
  tab = open_part([rib, span], process_range: 0.1)
  tab.click("Toolroom sheet")
  expect listed(tab).is_empty()
  expect doubt_warnings(tab) == [
    "Rib is doubtful in cavity 2: the upper limit is 2.500, but shot 1 is 1.999.",
    "Span is doubtful in cavity 2: the upper limit is 22.000, but shot 1 is 19.999.",
  ]
}

fn odd_gap_line(name: Str, cavity: Int, gap: Str, median: Str) -> Text {
  "{name} has a gap of {gap} in cavity {cavity}, against a median of {median}. Check the steel size and the shots before any work."
}

test "a steel size with two digits swapped is warned of, and the plan is the same" {
  tab = open_tab("/")
  expect tab.count(css(".odd-gaps, .doubts")) == 0
  paste_over(tab, "42.150", [["42.510"]])
  tab.click("Work on Height")
  due = odd_gap_line("Outer width", 1, "0.622", "0.261")
  expect gap_warnings(tab) == [due] and tab.count(css(".doubts")) == 0

  tab.click("Suggest a plan")
  tab.click("Toolroom sheet")
  tab.set_printing(true)
  expect tab.texts(css(".job h3")).has("Cut 0.080 · Cavity side walls, all cavities")
  expect tab.texts(css(".job tbody tr:has(b)")).any(row => row.starts_with("1 42.510 42.590 "))
  expect gap_warnings(tab) == [due]
  expect tab.bounding_box(css(".odd-gaps")).y < tab.bounding_box(css("h2", text: "Steel work")).y
}

fn three_cavities(second_steel: Length) -> Trial {
  size = measured(1, :outer, 19.95, 20.05, [[20], [20], [20]])
  trial_of(Setup { cavities: 3, shots: 1 }, [with_steel(size, [20.1, second_steel, 20.1])])
}

test "a gap that's 0.100 from the median isn't odd, and a micron more is, though nothing fails" {
  tab = open_example_at("Toolroom sheet")
  replace_trial(tab, three_cavities(20.2))
  expect tab.count(css(".odd-gaps")) == 0
  replace_trial(tab, three_cavities(20.201))
  expect gap_warnings(tab) == [odd_gap_line("Size 1", 2, "0.201", "0.100")]
  expect tab.is_visible("No sample is outside its limits.")
}

// The first three cavities differ in size, but each has a gap of 0.150. The other three have no gap
// to go by: one is doubtful, one has no samples, and one has no steel size.
fn part_with_slip(slipped_id: Int, cavity: Int, slip: Mm) -> Trial {
  shots: List<List<Length>> = [[19.99, 20.01], [19.7], [20.3], [12], [], [20]]
  var trial = Trial(Setup { cavities: 6, shots: 2 })
  for id in 1..=2 {
    var steel: List<Length> = [20.15, 19.85, 20.45, 20.15, 21]
    if id == slipped_id { steel[cavity - 1] += slip }
    kind = if id == 1 { Kind.outer } else { Kind.hole }
    trial.define(with_steel(measured(id, kind, 19.95, 20.05, shots), steel))
  }

  trial
}

test "the sheet names any steel size that's over 0.100 off, and no other, whatever the plan" {
  set_time_limit(180s)
  slips: List<Mm> = [-0.36, -0.101, -0.1, 0.1, 0.101]
  tab = open_example_at("Toolroom sheet")
  for (id, cavity) in [(1, 1), (1, 3), (2, 2), (2, 3)] {
    for slip in slips {
      var trial = part_with_slip(id, cavity, slip)
      due = odd_gap_line("Size {id}", cavity, "{slip + 0.15}", "0.150")
      for plan in plans() {
        trial.set_plan(plan)
        replace_trial(tab, trial)
        expect gap_warnings(tab) == if slip.abs() > 0.1 { [due] } else { [] }
        expect tab.count(css(".doubts li")) == 2
      }
    }
  }
}
