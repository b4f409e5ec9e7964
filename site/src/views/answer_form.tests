import random
import test_tabs { BrowserTab, becomes_true, css, open_tab, wait }
import ../helpers/shown { cavity_statuses, labels, listed, standing }
import ../helpers/steps { cell_at, from_a_file, go_to_next_trial, paste, refuse }
import ../helpers/trials { length, open_part, the_four }

with test_tabs

fn in_form(tab: BrowserTab) -> Text {
  "{tab.value("Lower limit, mm")} – {tab.value("Upper limit, mm")}"
}

test "the form starts from the limits needed, and rejects any that don't take in the drawing's" {
  set_time_limit(120s)
  tab = open_part([the_four()])
  tab.click("Suggest a plan")
  tab.click("Record the answer")
  expect in_form(tab) == "19.950 – 20.075"
  for (lower, upper) in [("19.96", "20.075"), ("19.9", "20.049"), ("20.1", "19.9"), ("", "20.1")] {
    tab.type("Lower limit, mm", lower)
    tab.type("Upper limit, mm", upper)
    tab.click("Save")
    expect tab.is_visible("Enter limits that take in the drawing’s, 19.950 – 20.050.")
  }

  tab.click("Cancel")
  expect cavity_statuses(tab) == ["Concession requested"]
}

test "one answer is recorded or cleared for several cavities, whose limits the form follows" {
  tab = open_part([the_four()])
  tab.click("Customer’s answer for cavity 2")
  tab.type("Lower limit, mm", "19.9")
  add_cavity(tab, 4)
  expect in_form(tab) == "19.9 – 20.150"
  tab.click("Save")
  expect labels(tab) == ["Granted", "Unsettled", "Granted"]
  expect standing(tab) == ["1", "and 2 granted"]
  tab.click("Ask for a concession in cavity 3")
  expect standing(tab) == ["0", "and 1 under concession, 2 granted"]
  tab.click("Undo")

  tab.click("Customer’s answer for all cavities")
  expect tab.is_visible("This replaces: Granted 19.900 – 20.150 in cavities 2 and 4.")
  tab.click("Clear the answer")
  expect labels(tab) == List.filled(3, "Unsettled")
}

fn add_cavity(tab: BrowserTab, cavity: Int) {
  tab.type("Cavities", "{cavity}")
  tab.click(css("[role=option]", text: "Cavity {cavity}"))
}

test "a typed limit isn't widened by another cavity, though it's the one that the form began with" {
  tab = open_part([length([20.175, 20.25], [[20.075], [20.15]])])
  tab.click("Customer’s answer for cavity 1")
  expect in_form(tab) == "19.950 – 20.075"
  tab.type("Upper limit, mm", "20.075")
  add_cavity(tab, 2)
  tab.click("Save")
  expect cavity_statuses(tab) == List.filled(2, "Granted 19.950 – 20.075")
  expect labels(tab) == ["Granted", "Unsettled"]
}

test "in any run of choices, a typed limit stays as typed, and an untyped one follows the cavities" {
  set_time_limit(120s)
  var rng = random.new(each(1..=4))
  sizes: List<Length> = [19.8, 19.9, 20.075, 20.15]
  tab = open_part([length(List.filled(4, 20.1), sizes.map(it => [it]))])
  var chosen = [rng.between(1, 4)].map(it => it), lower: Length? = none, upper: Length? = none
  tab.click("Customer’s answer for cavity {chosen[0]}")
  for _ in 0..16 {
    cavity = rng.between(1, 4)
    match rng.below(6) {
      // What's typed is a limit that some choice of cavities needs.
      0 => {
        lower = min(sizes[cavity - 1], 19.95)
        tab.type("Lower limit, mm", "{min(sizes[cavity - 1], 19.95)}")
      }
      1 => {
        upper = max(sizes[cavity - 1], 20.05)
        tab.type("Upper limit, mm", "{max(sizes[cavity - 1], 20.05)}")
      }
      _ if chosen.has(cavity) => {
        chosen.retain(it => it != cavity)
        tab.click("Remove: Cavity {cavity}")
      }
      else => {
        chosen.push(cavity)
        add_cavity(tab, cavity)
      }
    }

    wait(1s)
    needed = (chosen.map(it => sizes[it - 1]) + [19.95, 20.05]).sorted()
    expect in_form(tab) == "{lower else needed[0]} – {upper else needed[needed.size - 1]}"
  }
}

test "the form closes when another tab changes the trial" {
  first = open_part([the_four()])
  first.click("Customer’s answer for cavity 2")
  expect first.count(css("dialog form")) == 1
  refuse(open_tab("/"), "cavity 2")
  expect becomes_true(5s, () => first.count(css("dialog form")) == 0)
    and cavity_statuses(first) == ["Refused"]
}

test "a grant lasts into the next trial and through a file, until the limits are changed" {
  set_time_limit(120s)
  tab = open_part([the_four()])
  tab.click("Suggest a plan")
  tab.click("Customer’s answer for cavity 2")
  expect in_form(tab) == "19.950 – 20.075"
  tab.click("Save")
  go_to_next_trial(tab)
  tab.click(cell_at(1))
  paste(tab, [["20"], ["20.07"], ["20.07"], ["20"]])
  tab.click("Corrections")
  due: List<Text> = [
    "Length 2 1 20.070 +0.020 20.070 Granted",
    "Length 3 1 20.070 +0.020 20.070 Unsettled",
  ]
  expect listed(tab) == due and tab.is_disabled("Clear the plan")
  expect tab.texts(css("#at-the-trial dd"))[0] == "2 of 4"

  other = from_a_file(tab)
  expect listed(other) == due and other.texts(css("#at-the-trial dd"))[0] == "2 of 4"

  other.click("Drawing")
  other.click("Edit Length")
  other.type("Upper limit, mm", "20.06")
  other.click("Save")
  expect other.is_visible("Drop 1 answer?")
  other.click("Drop")
  other.click("Corrections")
  expect labels(other) == ["Unsettled", "Unsettled"]
  other.click("Undo")
  expect listed(other) == due
}

test "an answer for no cavity isn't saved, and the request stays" {
  tab = open_part([length([20.175], [[20.075]])])
  tab.click("Ask for a concession in cavity 1")
  tab.click("Record the answer")
  tab.click("Remove: Cavity 1")
  tab.click("Save")
  expect tab.count(css("dialog form")) == 1 and tab.is_visible("Choose at least one cavity.")
  tab.click("Cancel")
  expect labels(tab) == ["Concession"]
}
