// The customer's answers, from the form to the papers and the next trial.
import random
import test_tabs { BrowserTab, becomes_true, css, open_tab, wait }
import ./helpers/shown { cavity_statuses, jobs, labels, listed, on_sheet, open_cards, standing }
import ./helpers/steps { cell_at, from_a_file, go_to_next_trial, grant_limits, paste, refuse }
import ./helpers/trials { length, open_part, the_four }
import ./rules/dimension { Dimension, Link }
import ./rules/fixtures { grant, measured, with_answer, with_steel }
import ./rules/units { Length }

with test_tabs

fn in_form(tab: BrowserTab) -> Text {
  "{tab.value("Lower limit, mm")} – {tab.value("Upper limit, mm")}"
}

fn is_request_offered_in_2(tab: BrowserTab) -> Bool {
  tab.is_visible("Ask for a concession in cavity 2")
    or open_cards(tab).any(it => it.ends_with("20.075 in cavity 2."))
}

test "a refusal replaces the request, and the cavity is welded, even after the plan is cleared" {
  tab = open_part([the_four()])
  expect is_request_offered_in_2(tab)
  tab.click("Suggest a plan")
  refuse(tab, "cavity 2")
  expect cavity_statuses(tab) == ["Refused"]
    and labels(tab)[0] == "Unsettled"
    and not is_request_offered_in_2(tab)
  tab.click("Suggest the rest")
  welds: List<Text> = [
    "Weld 0.075 · Insert 1, cavities 2 and 3",
    "2 20.175 20.100 20.075 20.000",
    "3 20.176 20.101 20.076 20.001",
    "Weld 0.150 · Insert 1, cavity 4",
    "4 20.250 20.100 20.150 20.001",
  ]
  expect jobs(tab) == welds
  tab.click("Clear the plan")
  tab.click("Suggest a plan")
  expect jobs(tab) == welds
  expect on_sheet(tab, "#concessions li, #grants li, #refusals li")
    == ["Length, cavity 2: has to be within 19.950 – 20.050."]
  tab.click("Customer’s copy")
  expect tab.is_visible("There’s nothing to ask the customer.")
}

test "recording, changing and clearing an answer are each one step to undo" {
  tab = open_part([the_four()])
  tab.click("Ask for a concession in cavity 2")
  refuse(tab, "cavity 2")
  grant_limits(tab, "cavity 2", "19.9", "20.1")
  tab.click("Clear the answer for cavity 2")
  expect cavity_statuses(tab).is_empty() and is_request_offered_in_2(tab)
  for said in ["Granted 19.900 – 20.100", "Refused", "Concession requested"] {
    tab.click("Undo")
    expect cavity_statuses(tab) == [said]
  }
}

test "the form starts from the limits needed, and rejects any that don't take in the drawing's" {
  set_time_limit(120s)
  tab = open_part([the_four()])
  tab.click("Suggest a plan")
  tab.click("Record the answer")
  expect in_form(tab) == "19.950 – 20.075"
  for (lower, upper) in [("19.96", "20.075"), ("19.9", "20.049"), ("20.1", "19.9"), ("", "20.1")] {
    tab.type("Lower limit, mm", lower)
    tab.type("Upper limit, mm", upper)
    tab.click("Save")
    expect tab.is_visible("Enter limits that take in the drawing’s, 19.950 – 20.050.")
  }

  tab.click("Cancel")
  expect cavity_statuses(tab) == ["Concession requested"]
}

test "one answer is recorded or cleared for several cavities, whose limits the form follows" {
  tab = open_part([the_four()])
  tab.click("Customer’s answer for cavity 2")
  tab.type("Lower limit, mm", "19.9")
  add_cavity(tab, 4)
  expect in_form(tab) == "19.9 – 20.150"
  tab.click("Save")
  expect labels(tab) == ["Granted", "Unsettled", "Granted"]
  expect standing(tab) == ["1", "and 2 granted"]
  tab.click("Ask for a concession in cavity 3")
  expect standing(tab) == ["0", "and 1 under concession, 2 granted"]
  tab.click("Undo")

  tab.click("Customer’s answer for all cavities")
  expect tab.is_visible("This replaces: Granted 19.900 – 20.150 in cavities 2 and 4.")
  tab.click("Clear the answer")
  expect labels(tab) == List.filled(3, "Unsettled")
}

fn add_cavity(tab: BrowserTab, cavity: Int) {
  tab.type("Cavities", "{cavity}")
  tab.click(css("[role=option]", text: "Cavity {cavity}"))
}

test "a typed limit isn't widened by another cavity, though it's the one that the form began with" {
  tab = open_part([length([20.175, 20.25], [[20.075], [20.15]])])
  tab.click("Customer’s answer for cavity 1")
  expect in_form(tab) == "19.950 – 20.075"
  tab.type("Upper limit, mm", "20.075")
  add_cavity(tab, 2)
  tab.click("Save")
  expect cavity_statuses(tab) == List.filled(2, "Granted 19.950 – 20.075")
  expect labels(tab) == ["Granted", "Unsettled"]
}

test "in any run of choices, a typed limit stays as typed, and an untyped one follows the cavities" {
  set_time_limit(120s)
  var rng = random.new(each(1..=4))
  sizes: List<Length> = [19.8, 19.9, 20.075, 20.15]
  tab = open_part([length(List.filled(4, 20.1), sizes.map(it => [it]))])
  var chosen = [rng.between(1, 4)].map(it => it), lower: Length? = none, upper: Length? = none
  tab.click("Customer’s answer for cavity {chosen[0]}")
  for _ in 0..16 {
    cavity = rng.between(1, 4)
    match rng.below(6) {
      // What's typed is a limit that some choice of cavities needs.
      0 => {
        lower = min(sizes[cavity - 1], 19.95)
        tab.type("Lower limit, mm", "{min(sizes[cavity - 1], 19.95)}")
      }
      1 => {
        upper = max(sizes[cavity - 1], 20.05)
        tab.type("Upper limit, mm", "{max(sizes[cavity - 1], 20.05)}")
      }
      _ if chosen.has(cavity) => {
        chosen.retain(it => it != cavity)
        tab.click("Remove: Cavity {cavity}")
      }
      else => {
        chosen.push(cavity)
        add_cavity(tab, cavity)
      }
    }

    wait(1s)
    needed = (chosen.map(it => sizes[it - 1]) + [19.95, 20.05]).sorted()
    expect in_form(tab) == "{lower else needed[0]} – {upper else needed[needed.size - 1]}"
  }
}

test "a critical dimension takes no answer" {
  expect open_part([the_four()]).count(css("#bench .answer")) == 5
  expect open_part([Dimension { ..the_four(), is_critical: true }]).count(css("#bench .answer"))
    == 0
}

test "the form closes when another tab changes the trial" {
  first = open_part([the_four()])
  first.click("Customer’s answer for cavity 2")
  expect first.count(css("dialog form")) == 1
  refuse(open_tab("/"), "cavity 2")
  expect becomes_true(5s, () => first.count(css("dialog form")) == 0)
    and cavity_statuses(first) == ["Refused"]
}

test "a sample on a granted limit needs no fix, and one a micron beyond is cut to the drawing" {
  set_time_limit(120s)
  tab = open_part([length([19.9], [[19.8]])])
  grant_limits(tab, "cavity 1", "19.8", "20.05")
  expect listed(tab) == ["Length 1 1 19.800 −0.150 19.800 Granted"]
  expect tab.texts(css(".dimensions .badge")) == ["Granted"]
  expect tab.count(css(".ways")) == 0 and tab.is_disabled("Suggest a plan")

  beyond = open_part([length([19.9], [[19.799]])])
  grant_limits(beyond, "cavity 1", "19.8", "20.05")
  expect labels(beyond) == ["Unsettled"]
    and open_cards(beyond) == ["Cut 0.200", "Insert 1, in cavity 1."]
  beyond.click("Suggest a plan")
  expect listed(beyond) == ["Length 1 1 19.799 −0.151 19.998 Fixed by plan"]
  expect on_sheet(beyond, ".job tbody tr:has(b)") == ["1 19.900 20.100 19.799 19.998"]
}

test "the chart draws a grant on its own row, and widens to hold it" {
  tab = open_part([the_four()])
  grant_limits(tab, "cavity 2", "19.8", "20.1")

  // The chart runs from 19.750 to 20.250.
  style = tab.attribute(css(".lane:nth-child(4) .grant"), "style") else ""
  expect style.contains("left: 10%") and style.contains("width: 60%")
  expect tab.count(css(".grant")) == 1 and cavity_statuses(tab) == ["Granted 19.800 – 20.100"]
}

test "the sheet warns of a good sample that's cut out of the drawing, though it's granted" {
  tab = open_part([length([20.1], [[20]])])
  grant_limits(tab, "cavity 1", "19.95", "20.2")
  tab.type("Drag Cavity 1", "100")
  expect labels(tab) == ["Granted"]
  expect standing(tab) == ["0", "the plan fails 1 good sample, 1 granted"]
  expect on_sheet(tab, ".unsettled li")
    == ["Length has good samples that this plan would push out of limits in cavity 1."]
}

test "the sheet lists requests, grants and refusals apart, and only what's left as unsettled" {
  tab = open_part([length(List.filled(5, 20.2), List.filled(5, [20.1]))])
  grant_limits(tab, "cavity 5", "19.95", "20.1")
  grant_limits(tab, "cavity 2", "19.95", "20.09")
  grant_limits(tab, "cavity 1", "19.95", "20.1")
  refuse(tab, "cavity 3")
  tab.click("Ask for a concession in cavity 4")
  tab.click("Toolroom sheet")
  expect tab.texts(css("#concessions li"))
    == ["Length, cavity 4: accept 19.950 – 20.100 in place of 19.950 – 20.050."]
  expect tab.texts(css("#grants li")) == [
    "Length, cavities 1 and 5: 19.950 – 20.100 is accepted in place of 19.950 – 20.050.",
    "Length, cavity 2: 19.950 – 20.090 is accepted in place of 19.950 – 20.050.",
  ]
  expect tab.texts(css("#refusals li")) == ["Length, cavity 3: has to be within 19.950 – 20.050."]
  expect tab.texts(css(".unsettled li")) == ["Length is still out of limits in cavities 2 and 3."]
}

test "a grant lasts into the next trial and through a file, until the limits are changed" {
  set_time_limit(120s)
  tab = open_part([the_four()])
  tab.click("Suggest a plan")
  tab.click("Customer’s answer for cavity 2")
  expect in_form(tab) == "19.950 – 20.075"
  tab.click("Save")
  go_to_next_trial(tab)
  tab.click(cell_at(1))
  paste(tab, [["20"], ["20.07"], ["20.07"], ["20"]])
  tab.click("Corrections")
  due: List<Text> = [
    "Length 2 1 20.070 +0.020 20.070 Granted",
    "Length 3 1 20.070 +0.020 20.070 Unsettled",
  ]
  expect listed(tab) == due and tab.is_disabled("Clear the plan")
  expect tab.texts(css("#at-the-trial dd"))[0] == "2 of 4"

  other = from_a_file(tab)
  expect listed(other) == due and other.texts(css("#at-the-trial dd"))[0] == "2 of 4"

  other.click("Drawing")
  other.click("Edit Length")
  other.type("Upper limit, mm", "20.06")
  other.click("Save")
  expect other.is_visible("Drop 1 answer?")
  other.click("Drop")
  other.click("Corrections")
  expect labels(other) == ["Unsettled", "Unsettled"]
  other.click("Undo")
  expect listed(other) == due
}

test "another kind, being critical or one cavity less asks before it drops an answer, and a name doesn't" {
  set_time_limit(120s)
  tab = open_part([the_four()])
  refuse(tab, "all cavities")
  tab.click("Drawing")
  tab.click("Edit Length")
  tab.type("Name", "Span")
  tab.click("Save")
  expect on_sheet(tab, "#refusals li") == ["Span, all cavities: has to be within 19.950 – 20.050."]

  tab.click("Drawing")
  tab.click("Edit Span")
  tab.type("Kind", "hole")
  tab.click("Save")
  expect tab.is_visible("Drop 4 answers?")
  tab.press("escape")
  tab.type("Kind", "outer")
  tab.click("Critical, so no concession")
  tab.click("Save")
  expect tab.is_visible("Drop 4 answers?")
  tab.press("escape")
  tab.click("Cancel")
  tab.click("Edit the trial")
  tab.type("Cavities", "3")
  tab.click("Save")
  expect tab.is_visible("Drop 2 measurements and 1 answer?")
}

test "a floor's grant gives a cut no more room, and a height's lets a smaller one settle it" {
  height = with_steel(measured(1, :outer, 11.95, 12.05, [[11.9]]), [11.96])
  floor = Dimension {
    ..with_steel(measured(2, :outer, 1.45, 1.55, [[1.53]]), [1.538]),
    steel_name: none,
    links: [Link { source: 1, share: 100 }],
  }

  tab = open_part([height, with_answer(floor, [1], grant(1.45, 1.65))])
  refuse(tab, "cavity 1")
  tab.click("Suggest a plan")
  expect open_cards(tab).is_empty() and labels(tab) == ["Unsettled"]

  grant_limits(tab, "cavity 1", "11.91", "12.05")
  expect open_cards(tab)
    == ["Cut 0.015", "Insert 1, in cavity 1. It reaches only the granted limits in cavity 1."]
  tab.click("Suggest a plan")
  expect listed(tab) == ["Size 1 1 1 11.900 −0.050 11.915 Granted"]
  expect tab.texts(css(".dimensions .badge")) == ["Granted", "Passes"]
  expect on_sheet(tab, ".job tbody tr:has(b)") == ["1 11.960 11.975 11.900 11.915"]
}

test "the example's height is granted less than was asked, and one small cut does the rest" {
  set_time_limit(120s)
  tab = open_tab("/")
  tab.click("Suggest a plan")
  planned = on_sheet(tab, ".job h3")
  tab.click("Work on Height")
  grant_limits(tab, "all cavities", "11.94", "12.05")
  expect standing(tab) == ["6", "and 6 granted"]
  tab.click("Suggest the rest")
  expect standing(tab) == ["0", "and 12 granted"]
  expect tab.texts(css(".dimensions .badge"))[4..6] == ["Granted", "Passes"]
  tab.click("Toolroom sheet")
  tab.set_printing(true)
  headings = tab.texts(css(".job h3"))
  expect headings.filter(it => not planned.has(it)) == ["Cut 0.005 · Cavity floor, all cavities"]
  expect headings.size == planned.size + 1 and labels(tab).size == 40
  expect tab.has_text(css("#process"), "from 0.62% to 0.55%")
}

test "a double click clears a refusal, and doesn't go on to ask again" {
  tab = open_part([the_four()])
  refuse(tab, "cavity 2")
  tab.double_click("Clear the answer for cavity 2")
  expect cavity_statuses(tab).is_empty()
  tab.double_click("Ask for a concession in cavity 2")
  expect cavity_statuses(tab) == ["Concession requested"]
}
