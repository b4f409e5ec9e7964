import json
import test_tabs { BrowserTab, becomes_true, css }
import ../example
import ../helpers/shown { saved }
import ../helpers/trials { open_saved }
import ../rules/trial { Setup }

with test_tabs

// Each step that asks before it throws work away, and the button that says yes.
table Step     | yes: Str {
  remove       | "Remove"
  fewer_shots  | "Drop"
  next_trial   | "Start"
  open_example | "Replace"
}

fn begin(tab: BrowserTab, step: Step) {
  match step {
    :remove => tab.click("Remove Screw boss")
    :fewer_shots => {
      tab.click("Edit the trial")
      tab.type("Shots per cavity, up to 10", "2")
      tab.click("Save")
    }
    :next_trial => {
      tab.click("Trial")
      tab.click("Start this mold’s next trial")
    }
    :open_example => {
      tab.click("Trial")
      tab.click("Open the example")
    }
  }
}

fn saved_as(part: Str) -> Text {
  var trial = example.sensor_cover()
  trial.set_setup(Setup { part })
  json.encode(trial)
}

fn ask(step: Step) -> BrowserTab {
  tab = open_saved(saved_as("Lid"))
  tab.click("Drawing")
  begin(tab, step)
  tab
}

test "a yes is acted on if the trial is still the one that was asked about" {
  set_time_limit(120s)
  step = each(Step.all)
  tab = ask(step)
  tab.click(step.yes)
  expect saved(tab) != saved_as("Lid")
}

test "no yes touches a trial that another tab saved while the question was open" {
  set_time_limit(120s)
  step = each(Step.all)
  tab = ask(step)
  tab.store(:local, "trial", saved_as("Base"))
  expect becomes_true(5s, () => tab.texts(css("h1")) == ["Base"])
  tab.click(step.yes)
  expect saved(tab) == saved_as("Base")
  expect tab.is_visible("The trial changed while that question was open, so nothing was done.")
}
