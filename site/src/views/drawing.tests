import json
import test_tabs { BrowserTab, becomes_true, css }
import ../example
import ../helpers/shown { on_sheet, saved }
import ../helpers/steps { refuse, replace_trial }
import ../helpers/trials { open_example_at, open_part, the_four }

with test_tabs

fn drawing_rows(tab: BrowserTab) -> List<Text> { tab.texts(css("tbody tr:has(button)")) }

test "a dimension is added with its limits and its link" {
  tab = open_example_at("Drawing")
  tab.click("Add a dimension")
  tab.type("Name", " Rib ")
  tab.type("Lower limit, mm", "0.95")
  tab.type("Upper limit, mm", "1.000")
  tab.click("Latch slot")
  tab.type("Share of Latch slot", "50")
  tab.click("Save")
  expect drawing_rows(tab)[2]
    == "Side wall Outer 1.940 2.060 None of its own Outer width 50%, Inner width 50%"
  expect drawing_rows(tab)[8] == "Rib Outer 0.950 1.000 Rib steel Latch slot 50%"

  // The rib hasn't been measured, so the slot's weld can no longer be called safe.
  tab.click("Corrections")
  tab.click("Work on Latch slot")
  expect tab.is_visible("Rib would move too, so measure it in cavity 3 first.")
}

test "a form that's half filled says what it needs, and saves nothing" {
  tab = open_example_at("Drawing")
  tab.click("Add a dimension")
  tab.click("Save")
  expect tab.is_visible("Give the dimension a name.")
  tab.type("Name", "height")
  tab.click("Save")
  expect tab.is_visible("Another dimension has that name.")
  tab.type("Name", "Rib")
  tab.type("Lower limit, mm", "1")
  tab.type("Upper limit, mm", "1")
  tab.click("Save")
  expect tab.is_visible("Enter both limits, with the lower one below the upper.")
  tab.press("escape")
  expect drawing_rows(tab).size == 8 and tab.is_disabled("Undo")
}

test "wider limits pass the samples that were already measured" {
  tab = open_example_at("Drawing")
  tab.click("Edit Height")
  tab.type("Lower limit, mm", "11.93")
  tab.click("Save")
  tab.click("Corrections")
  expect tab.texts(css("#at-the-trial dd"))[0] == "32 of 96"
}

test "removing a dimension asks first, takes its links, and can be undone" {
  tab = open_example_at("Drawing")
  tab.click("Remove Height")
  tab.click("Remove")
  expect drawing_rows(tab)[4] == "Floor thickness Outer, critical 1.450 1.550 None of its own"
  tab.click("Undo")
  expect drawing_rows(tab)[5].ends_with("Height 100%")
}

test "fewer cavities drop measurements only after a yes" {
  tab = open_example_at("Drawing")
  tab.click("Edit the trial")
  tab.type("Cavities", "0")
  tab.click("Save")
  expect tab.is_disabled("Undo") and tab.has_text(css("dialog"), "from 1 to 128")
  tab.type("Cavities", "3")
  tab.click("Save")
  expect tab.is_visible("Drop 32 measurements?")
  tab.press("escape")
  expect tab.value("Cavities") == "3" and tab.is_disabled("Undo")
  tab.click("Save")
  tab.click("Drop")
  expect tab.is_visible("DG-2417 · Trial T1 · PC/ABS · 3 cavities × 3 shots")
}

test "a form closes when another tab changes the trial, and Undo can't erase that change" {
  first = open_example_at("Drawing")
  first.click("Remove Screw boss")
  first.click("Remove")
  first.click("Edit Height")
  expect first.count(css("dialog form")) == 1

  second = open_example_at("Drawing")
  second.click("Remove Latch slot")
  second.click("Remove")
  expect becomes_true(5s, () => first.count(css("dialog form")) == 0)
  expect drawing_rows(first).size == 6 and first.is_disabled("Undo")
}

test "a yes to removing one dimension doesn't remove another that has since taken its place" {
  first = open_example_at("Drawing")
  first.click("Remove Screw boss")

  second = open_example_at("Drawing")
  second.click("Remove Screw boss")
  second.click("Remove")
  second.click("Add a dimension")
  second.type("Name", "Rib")
  second.type("Lower limit, mm", "1")
  second.type("Upper limit, mm", "2")
  second.click("Save")
  expect becomes_true(5s, () => first.has_text(css("tbody"), "Rib"))

  first.click("Remove")
  expect drawing_rows(first)[7..] == ["Rib Outer 1.000 2.000 Rib steel"]
}

test "a dimension's steel isn't taken away without a word about the links to it" {
  tab = open_example_at("Drawing")
  tab.click("Edit Height")
  tab.click("It has steel of its own")
  tab.click("Save")
  expect drawing_rows(tab)[5].ends_with("Height 100%")
  expect tab.is_visible("Drop 1 link?")
  expect tab.has_text(css("body"), "Floor thickness would no longer move with Height.")
  tab.click("Drop")
  expect drawing_rows(tab)[5] == "Floor thickness Outer, critical 1.450 1.550 None of its own"
  expect tab.count(css("dialog form")) == 0
}

// The example, with a plan of every kind, and work in a fifth cavity that has no measurements.
fn planned_example() -> Trial {
  var trial = example.sensor_cover().with_suggested_plan()
  trial.set_setup(Setup { ..trial.setup, cavities: 5 })
  var plan = copy trial.plan
  plan.set_removal(4, [5], 0.05)
  trial.set_plan(plan)
  trial
}

// All that no form shows: the measurements, the plan, and the links of dimensions but `edited`.
fn unseen(trial: Trial, edited: Str) -> Text {
  parts = trial.dimensions.map(it => {
    links = if it.name == edited { [] } else { it.links.map(link => link.source) }
    "{it.samples.size} {it.steel_sizes.size} {json.encode(links)}"
  })

  plan = trial.plan
  "{parts.join(";")} {plan.removals.size} {plan.process} {plan.requests.size}"
}

// Saves the open form, and says yes to any question.
fn expect_question_only_for_a_loss(tab: BrowserTab, edited: Str) {
  tab.click("Save")
  is_asked = tab.is_visible("Drop")
  if is_asked { tab.click("Drop") }
  kept = Trial.read(saved(tab)) else panic("the trial can be read")
  expect kept != planned_example()
  expect is_asked == (unseen(kept, edited) != unseen(planned_example(), edited))
  tab.click("Undo")
}

test "a form asks first just when saving it would lose something that it doesn't show" {
  set_time_limit(240s)
  tab = open_example_at("Drawing")
  replace_trial(tab, planned_example())
  for (field, text) in [
    ("cavities", "3"), ("cavities", "4"), ("cavities", "6"), ("shots", "2"), ("shots", "4"),
    ("process_range", "0.06"), ("process_range", "0.07"), ("planned_shrinkage", "0"),
  ] {
    tab.click("Edit the trial")
    tab.type(css("[name={field}]"), text)
    expect_question_only_for_a_loss(tab, "")
  }

  for dimension in planned_example().dimensions {
    for box in ["It has steel of its own", "Critical, so no concession"] {
      tab.click("Edit {dimension.name}")
      tab.click(box)
      expect_question_only_for_a_loss(tab, dimension.name)
    }
  }
}

test "a question names each thing that would be lost, and a no keeps them all" {
  tab = open_example_at("Drawing")
  replace_trial(tab, planned_example())
  tab.click("Edit the trial")
  tab.type("Cavities", "3")
  tab.type(css("[name=process_range]"), "0.05")
  tab.click("Save")
  expect tab.is_visible(
    "Drop 32 measurements, planned steel work, 1 request and some of the process change?"
  )
  tab.press("escape")
  expect tab.value("Cavities") == "3" and tab.is_disabled("Undo")
}

test "another kind, being critical or one cavity less asks before it drops an answer, and a name doesn't" {
  set_time_limit(120s)
  tab = open_part([the_four()])
  refuse(tab, "all cavities")
  tab.click("Drawing")
  tab.click("Edit Length")
  tab.type("Name", "Span")
  tab.click("Save")
  expect on_sheet(tab, "#refusals li") == ["Span, all cavities: has to be within 19.950 – 20.050."]

  tab.click("Drawing")
  tab.click("Edit Span")
  tab.type("Kind", "hole")
  tab.click("Save")
  expect tab.is_visible("Drop 4 answers?")
  tab.press("escape")
  tab.type("Kind", "outer")
  tab.click("Critical, so no concession")
  tab.click("Save")
  expect tab.is_visible("Drop 4 answers?")
  tab.press("escape")
  tab.click("Cancel")
  tab.click("Edit the trial")
  tab.type("Cavities", "3")
  tab.click("Save")
  expect tab.is_visible("Drop 2 measurements and 1 answer?")
}
