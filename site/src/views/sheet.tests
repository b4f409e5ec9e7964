import test_tabs { css, open_tab }
import ../helpers/shown { labels, on_sheet, standing }
import ../helpers/steps { change_steel, grant_limits, paste_over, refuse, replace_trial }
import ../helpers/trials { length, open_example_at, open_part, open_trial, trial_of }
import ../rules/dimension { Dimension, Link }
import ../rules/fixtures { measured, with_steel }
import ../rules/plan { Plan, ProcessChange, Removal }
import ../rules/trial { Setup, Trial }
import ../rules/units { Mm, Percent }

with test_tabs

test "the sheet gives each job's sizes, the process change and the concession" {
  tab = open_tab("/")
  tab.click("Suggest a plan")
  expect tab.texts(css("#steel-work dd")) == ["2 cuts, 1 weld", "welding is slow and costly"]
  tab.click("Toolroom sheet")
  expect tab.texts(css(".title-block dd"))
    == ["DG-2417", "Sensor cover", "PC/ABS", "T1", "0.62% (planned 0.50%)"]
  expect tab.texts(css(".job h3")) == [
    "Weld 0.065 · Latch core, cavity 3",
    "Cut 0.080 · Cavity side walls, all cavities",
    "Cut 0.035 · Boss pocket, cavity 2",
  ]
  expect tab.texts(css(".job p"))[..4] == [
    "Weld up and refinish, to make Latch slot larger.",
    "The drawing asks for 6.000 – 6.060.",
    "Remove steel, to make Outer width larger. This also moves Side wall.",
    "The drawing asks for 41.950 – 42.050.",
  ]
  expect tab.texts(css(".job tbody tr:has(b)")) == [
    "3 5.998 6.063 5.961 6.030",
    "1 42.150 42.230 41.888 41.997",
    "2 42.153 42.233 41.894 42.003",
    "3 42.148 42.228 41.885 41.994",
    "4 42.151 42.231 41.892 42.001",
    "2 5.037 5.072 5.004 5.043",
  ]
  expect tab.texts(css("#process"))[0]
    .starts_with("Pack harder, to take the shrinkage from 0.62% to 0.55%.")
  expect tab.texts(css("#concessions li"))
    == ["Height, all cavities: accept 11.935 – 12.050 in place of 11.950 – 12.050."]
  expect tab.count(css(".unsettled")) == 0 and tab.count(css(".doubts")) == 0
}

test "cutting a hole's core makes the steel smaller" {
  tab = open_tab("/")
  tab.click("Work on Inner width")
  tab.type("Drag Cavity 2", "-20")
  tab.click("Toolroom sheet")
  expect tab.texts(css(".job h3")) == ["Cut 0.020 · Core side walls, cavity 2"]
  expect tab.texts(css(".job p"))[0].starts_with("Remove steel, to make Inner width smaller.")
  expect tab.texts(css(".job tbody tr:has(b)")) == ["2 38.212 38.192 37.978 37.958"]
}

test "the sheet warns of whatever the plan leaves open or spoils" {
  tab = open_tab("/")
  tab.click("Work on Height")
  tab.type("Drag Cavity 2", "60")
  tab.click("Toolroom sheet")
  expect tab.texts(css(".unsettled li")) == [
    "Outer width is still out of limits in all cavities.",
    "Overall length is still out of limits in all cavities.",
    "Height is still out of limits in cavities 1, 3 and 4.",
    "Floor thickness has good samples that this plan would push out of limits in cavity 2.",
    "Latch slot is still out of limits in cavity 3.",
    "Screw boss is still out of limits in cavity 2.",
  ]
}

test "a printout has every failing sample, and none of the controls" {
  tab = open_tab("/")
  tab.click("Suggest a plan")
  tab.click("Toolroom sheet")
  tab.click("Add Chinese headings")
  expect tab.is_visible("Print") and tab.is_visible("Undo")
  tab.set_printing(true)
  expect tab.texts(css("h1")) == ["Mold correction sheet 改模通知单"]
  expect tab.count(css(".failures .badge")) == 40
  expect not tab.is_visible("Print") and not tab.is_visible("Undo")
}

test "the printout's tables fit across a sheet of A4" {
  tab = open_tab("/")
  tab.click("Suggest a plan")
  tab.click("Toolroom sheet")
  tab.resize(718, 1000)
  tab.set_printing(true)
  expect tab.bounding_box(css(".failures table")).width <= 718.0
  expect not tab.overflows_horizontally(css("html"))
}

test "each Fixed by plan label shows whole, on screen and on paper" {
  tab = open_tab("/")
  tab.click("Suggest a plan")
  tab.click("Toolroom sheet")
  fixed = css(".failures td", text: "Fixed by plan")
  for (width, is_printing) in [(1366, false), (718, true)] {
    tab.resize(width, 3000)
    tab.set_printing(is_printing)
    expect tab.count(fixed) == 28 and not tab.overflows_horizontally(fixed)
    expect not tab.overflows_horizontally(css(".failures"))
  }
}

test "a finished size takes in the work that reaches it through a link" {
  tab = open_tab("/")
  tab.type("Drag Cavity 1", "60")
  tab.click("Work on Overall length")
  tab.type("Drag Cavity 1", "20")
  tab.click("Drawing")
  tab.click("Edit Overall length")
  tab.click(css("dialog label", text: "Outer width"))
  tab.click("Save")
  tab.click("Toolroom sheet")
  expect tab.texts(css(".job tbody tr:has(b)"))[1] == "1 86.432 86.512 85.901 85.981"
  expect tab.texts(css(".job p"))[2].ends_with("include linked work from other jobs.")
}

test "the sheet warns of a cut by hand that would leave no steel" {
  tab = open_tab("/")
  tab.click("Work on Latch slot")
  change_steel(tab, "Cavity 1", "-7")
  tab.click("Toolroom sheet")
  expect tab.texts(css(".job tbody tr:has(b)")) == ["1 6.066 -0.934 6.029 -0.928"]
  expect tab.texts(css(".unsettled li"))
    .has("Latch slot would have a steel size of zero or less in cavity 1.")
}

test "the sheet warns when a later measurement leaves no room for the planned packing" {
  tab = open_example_at("Drawing")
  tab.click("Edit the trial")
  tab.type(css("[name=process_range]"), "1")
  tab.click("Save")
  tab.click("Corrections")
  tab.type("Process", "60")
  paste_over(tab, "86.432", [["86.2"], ["86.2"], ["86.2"], ["86.2"]])
  tab.click("Toolroom sheet")
  expect tab.texts(css("#process")) == ["Pack harder, to take the shrinkage from 0.50% to -0.10%."]
  expect tab.texts(css(".unsettled li"))[0]
    == "No packing takes the shrinkage below zero, so the sizes expected here can’t be reached."
}

// A pin with 1 mm of steel, and a wall with 0.4 that takes half of its work. Both shrank by 0.5%.
fn pin_and_wall(plan: Plan) -> Trial {
  pin = with_steel(measured(1, :hole, 0.5, 1.4, [[0.995]]), [1])
  wall = with_steel(measured(2, :outer, 0.001, 0.8, [[0.398]]), [0.4])
  linked = Dimension { ..wall, links: [Link { source: 1, share: 50 }] }
  trial_of(Setup { cavities: 1, process_range: 1 }, [pin, linked], plan: plan)
}

test "the sheet warns just when a steel size would come to nothing, or the shrinkage to less" {
  set_time_limit(120s)
  tab = open_example_at("Toolroom sheet")
  for removal in [-10_000, -800, -798, 0, 999, 1000, 10_000] {
    for process in [-100, -51, -50, 0, 100] {
      var plan = Plan { process: ProcessChange(Percent.units(process)) }
      plan.set_removal(1, [1], Removal(Mm.units(removal)))
      replace_trial(tab, pin_and_wall(plan))
      said = tab.texts(css(".unsettled li"))
      expect said.any(it => it.starts_with("Size 1 would have a steel size")) == (removal >= 1000)
      expect said.any(it => it.starts_with("Size 2 would have a steel size")) == (removal <= -800)
      expect said.any(it => it.starts_with("No packing")) == (process < -50)
    }
  }
}

test "the sheet warns of a good sample that's cut out of the drawing, though it's granted" {
  tab = open_part([length([20.1], [[20]])])
  grant_limits(tab, "cavity 1", "19.95", "20.2")
  tab.type("Drag Cavity 1", "100")
  expect labels(tab) == ["Granted"]
  expect standing(tab) == ["0", "the plan fails 1 good sample, 1 granted"]
  expect on_sheet(tab, ".unsettled li")
    == ["Length has good samples that this plan would push out of limits in cavity 1."]
}

test "the sheet lists requests, grants and refusals apart, and only what's left as unsettled" {
  tab = open_part([length(List.filled(5, 20.2), List.filled(5, [20.1]))])
  grant_limits(tab, "cavity 5", "19.95", "20.1")
  grant_limits(tab, "cavity 2", "19.95", "20.09")
  grant_limits(tab, "cavity 1", "19.95", "20.1")
  refuse(tab, "cavity 3")
  tab.click("Ask for a concession in cavity 4")
  tab.click("Toolroom sheet")
  expect tab.texts(css("#concessions li"))
    == ["Length, cavity 4: accept 19.950 – 20.100 in place of 19.950 – 20.050."]
  expect tab.texts(css("#grants li")) == [
    "Length, cavities 1 and 5: 19.950 – 20.100 is accepted in place of 19.950 – 20.050.",
    "Length, cavity 2: 19.950 – 20.090 is accepted in place of 19.950 – 20.050.",
  ]
  expect tab.texts(css("#refusals li")) == ["Length, cavity 3: has to be within 19.950 – 20.050."]
  expect tab.texts(css(".unsettled li")) == ["Length is still out of limits in cavities 2 and 3."]
}

test "the sheet says which steel sizes and which cavities haven't been measured" {
  setup = Setup { cavities: 2, shots: 1, process_range: 0 }
  tab = open_trial(trial_of(setup, [length([], [[19.9], []])]))
  tab.click("Suggest a plan")
  tab.click("Toolroom sheet")
  expect tab.texts(css(".job h3")) == ["Cut 0.100 · Insert 1, cavity 1"]
  expect tab.texts(css(".job tbody tr[aria-rowindex] td"))
    == ["1", "not measured", "not measured", "19.900", "20.000"]
  expect tab.texts(css(".title-block dd")).last() == some("planned 0.50%")
  expect tab.texts(css(".unsettled li")) == ["Length hasn’t been measured in cavity 2."]
}
