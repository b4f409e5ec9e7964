import test_tabs { BrowserTab, css, open_tab }
import ../helpers/shown {
  cards, closed_cards, jobs, listed, open_cards, open_titles, saved, standing,
}
import ../helpers/steps { paste_over, refuse }
import ../helpers/trials { length, open_example_at, open_part }
import ../rules/dimension { Link }
import ../rules/fixtures { measured, with_steel }
import ../rules/plan { Plan }
import ../rules/trial { Trial }
import ../rules/units { Length }

with test_tabs

test "a suggested cut settles its dimension, and the linked wall still passes" {
  tab = open_tab("/")
  expect cards(tab) == [
    "Cut 0.110",
    "Cavity side walls, in all cavities.",
    "Ask for a concession",
    "The customer would have to accept 41.881 – 42.050 in all cavities.",
    "No process change",
    "Nothing within ±0.10% of shrinkage brings every sample in.",
  ]
  tab.click(css(".best"))
  expect tab.texts(css(".dimensions .badge"))[..3] == ["Fixed by plan", "Passes", "Passes"]
  expect cards(tab).is_empty()
    and tab.is_visible("With this plan, every sample is within its limits.")
  tab.click("Take back the steel work")
  expect tab.is_disabled("Clear the plan")
}

test "a cut that would push the floor out isn't offered, and a concession is" {
  tab = open_tab("/")
  tab.click("Work on Height")
  expect cards(tab)[..4] == [
    "Ask for a concession",
    "The customer would have to accept 11.927 – 12.050 in all cavities.",
    "No cut",
    "Cavity floor, in all cavities: enough to settle this would leave Floor thickness out of limits.",
  ]
  expect tab.count(css(".ways button")) == 1
  tab.click(css(".best"))
  expect standing(tab) == ["28", "and 12 under concession"]
  tab.click("Withdraw the concession")
  expect standing(tab)[0] == "40"
}

test "a critical hole that's too small can only be welded" {
  tab = open_tab("/")
  tab.click("Work on Latch slot")
  expect cards(tab)[..2]
    == ["Weld 0.070", "Latch core, in cavity 3. Adding steel is slow and costly."]
  expect cards(tab)[4..] == ["No concession", "This dimension is critical."]
}

test "an overcut is answered with a smaller cut, and not with a weld" {
  tab = open_tab("/")
  tab.type("Drag All cavities", "200")
  expect cards(tab)[0] == "Cut 0.110"
  tab.click("Work on Inner width")
  tab.type("Drag Cavity 1", "-100")
  expect cards(tab)[0] == "Leave the steel alone"
}

test "the process moves every dimension, and the suggestion sets its slider" {
  tab = open_tab("/")
  tab.type("Process", "-10")
  expect tab.texts(css(".process output")) == ["Pack less: shrinkage 0.62% → 0.72%"]
  expect tab.texts(css(".dimensions .badge"))[1] == "Pushed out"
  tab.click("Work on Overall length")
  tab.click(css(".best"))
  expect tab.texts(css(".process output")) == ["Pack harder: shrinkage 0.62% → 0.55%"]
  expect tab.value("Process") == "7"
}

test "a suggested plan settles the example, and its failing samples are still counted" {
  tab = open_tab("/")
  tab.click("Suggest a plan")
  expect tab.texts(css(".dimensions .badge")) == [
    "Fixed by plan", "Passes", "Passes", "Fixed by plan", "Concession", "Passes", "Fixed by plan",
    "Fixed by plan",
  ]
  expect tab.texts(css("#at-the-trial dd"))[0] == "40 of 96"
  expect standing(tab) == ["0", "and 12 under concession"]
  expect tab.texts(css(".failures tr")).has("Outer width 1 1 41.884 −0.066 41.993 Fixed by plan")
  expect tab.is_visible("See the sheet") and tab.count(css(".toast")) == 0
  tab.click("Clear the plan")
  expect standing(tab)[0] == "40"
}

fn saved_plan(tab: BrowserTab) -> Plan? { Trial.read(saved(tab))?.plan }

test "the browser keeps just the fix on the card, and then just the rest of the suggested plan" {
  tab = open_tab("/")
  tab.click(css(".best"))
  var plan = Plan {}
  plan.set_removal(1, [1, 2, 3, 4], 0.11)
  expect saved_plan(tab) == some(plan)

  tab.click("Suggest the rest")
  plan.set_removal(7, [3], -0.065)
  plan.set_removal(8, [2], 0.035)
  plan.process = -0.07
  plan.set_request(5, [1, 2, 3, 4], true)
  expect saved_plan(tab) == some(plan)
}

test "a miss that has no safe fix is left on the list, and the page says so" {
  tab = open_example_at("Drawing")
  tab.click("Edit Height")
  tab.click("Critical, so no concession")
  tab.click("Save")
  tab.click("Corrections")
  tab.click("Suggest a plan")
  expect tab.is_visible("No safe fix was found for 12 samples.")
  expect tab.texts(css(".dimensions .badge"))[4..6] == ["Unsettled", "Passes"]
}

test "a double click takes one way, and not the next that moves into its place" {
  tab = open_tab("/")
  paste_over(tab, "41.884 out of limits", [["41.85", "41.85", "41.85"]])
  expect tab.texts(css(".ways b"))[..2] == ["Cut 0.110", "Cut 0.150"]
  tab.double_click(css(".best"))
  expect tab.texts(css("#steel-work dd"))[0] == "1 cut, 0 welds"
}

test "a press on a card takes nothing if the size that was being typed replaces that card" {
  tab = open_tab("/")
  tab.type("Drag Cavity 2", "110")
  tab.type("Steel size change for Cavity 1", "0.11")
  tab.point_at(css(".best"), 10.0, 10.0)
  tab.pointer_down()
  tab.pointer_up()
  var plan = Plan {}
  plan.set_removal(1, [1, 2], 0.11)
  expect saved_plan(tab) == some(plan)
}

// The floor has no steel of its own, and its sample of 1.450 was typed as 0.145.
fn height_and_mistyped_floor(heights: List<List<Length>>) -> List<Dimension> {
  height = with_steel(measured(1, :outer, 11.95, 12.05, heights), [12])
  floors: List<List<Length>> = [[0.145], [1.55]]
  floor = Dimension {
    ..with_steel(measured(2, :outer, 1.4, 1.6, floors[..heights.size]), [1.46]),
    name: "Floor",
    steel_name: none,
    links: [Link { source: 1, share: 100 }],
  }

  [Dimension { ..height, name: "Height" }, floor]
}

test "a height gets no concession while a mistyped floor holds back its cut" {
  tab = open_part(height_and_mistyped_floor([[11.9]]), process_range: 0.1)
  tab.click("Suggest a plan")
  expect tab.is_disabled("Clear the plan") and standing(tab)[0] == "2"
  expect open_titles(tab) == ["Ask for a concession"]
    and tab.texts(css(".ways button")) == ["Try this"]

  paste_over(tab, "0.145 out of limits", [["1.45"]])
  tab.click("Suggest a plan")
  tab.click("Toolroom sheet")
  expect jobs(tab) == ["Cut 0.100 · Insert 1, cavity 1", "1 12.000 12.100 11.900 11.999"]
  expect tab.count(css("#concessions")) == 0
}

test "a waiting cavity's request can be taken and stays, but only the other's is suggested" {
  tab = open_part(height_and_mistyped_floor([[11.93], [12.07]]), process_range: 0.1)
  expect open_titles(tab) == ["Ask for a concession", "Ask for a concession", "Weld 0.070"]
  expect tab.texts(css(".ways li:has(.best) small"))
    == ["The customer would have to accept 11.950 – 12.070 in cavity 2."]
  tab.click("Suggest a plan")
  expect tab.texts(css("#steel-work dd"))[0] == "0 cuts, 0 welds" and standing(tab)[0] == "2"
  expect tab.texts(css(".ways button")) == ["Try this", "Try this"]

  tab.click(
    "Try: Ask for a concession. The customer would have to accept 11.930 – 12.050 in cavity 1."
  )
  tab.click("Suggest the rest")
  expect tab.is_visible("The customer is asked to accept 11.930 – 12.070 in all cavities.")
  expect standing(tab)[0] == "1"
}

test "packing by hand that pushes a good sample out is answered by leaving the process alone" {
  long = with_steel(measured(1, :outer, 99.95, 100.05, [[100]]), [100.5])
  tab = open_part([Dimension { ..long, name: "Length" }], process_range: 0.1)
  tab.type("Process", "10")
  expect listed(tab) == ["Length 1 1 100.000 0.000 Was passing 100.100 Pushed out"]
  expect tab.texts(css(".ways li:has(.best) > :not(button)"))
    == ["Leave the process alone", "It passes at the trial’s own settings."]
  tab.click(css(".best"))
  expect saved_plan(tab) == some(Plan {}) and tab.is_visible("Every sample is within its limits.")
}

test "no steel size fits shots that vary too much, or a miss that's too large" {
  scattered = open_part([length([20.1], [[19.94, 20.06]])])
  expect closed_cards(scattered)[..2]
    == ["No steel size fits", "The shots from cavity 1 vary too much. Steady the process first."]

  far = with_steel(measured(1, :outer, 199.9, 200.1, [[189]]), [189.95])
  expect closed_cards(open_part([Dimension { ..far, name: "Length" }]))[..2]
    == ["No steel size fits", "The miss in cavity 1 is too large to correct. Check the numbers."]
}

test "every card is closed for a refused dimension that has no steel and no link" {
  tab = open_part([Dimension { ..length([20.175], [[20.075]]), steel_name: none }])
  refuse(tab, "cavity 1")
  expect open_cards(tab).is_empty()
  expect closed_cards(tab) == [
    "No steel to work on",
    "Give it steel of its own, or a link, on the drawing.",
    "No process change",
    "Nothing within ±0.00% of shrinkage brings every sample in.",
    "No concession",
    "The customer has answered for cavity 1. Clear the answer to ask again.",
  ]
}
