import test_tabs { css, open_tab }
import ../helpers/shown { grid_rows, labels, plan_on_sheet }
import ../helpers/steps { cell_at, change_steel, choose_file, go_to_next_trial, paste }
import ../helpers/trials { open_saved, open_trial, trial_of }
import ../rules/dimension { Dimension }
import ../rules/fixtures { measured, with_steel }

with test_tabs

test "a new mold goes from an empty drawing to the toolroom's sheet" {
  set_time_limit(120s)
  tab = open_tab("/")
  tab.click("Start your own mold")
  tab.type("Part", "Bushing")
  tab.type("Cavities", "2")
  tab.type("Shots per cavity, up to 10", "2")
  tab.click("Save")
  expect not tab.is_visible("Start your own mold")
  tab.click("Corrections")
  tab.click("Go to the drawing")

  tab.click("Add a dimension")
  tab.type("Name", "Bore")
  tab.type("Kind", "hole")
  tab.type("Lower limit, mm", "9.95")
  tab.type("Upper limit, mm", "10.05")
  tab.type("Name of the steel", "Core pin")
  tab.click("Save")

  tab.click("Measurements")
  tab.click(cell_at(0))
  paste(tab, [["10.2", "10.09", "10.11"], ["10.2", "10.1", "10.1"]])
  tab.click("Corrections")
  expect tab.texts(css("#shrinkage dd"))[0] == "0.98%"
  tab.click("Suggest a plan")
  tab.click("Toolroom sheet")
  expect tab.texts(css(".job h3")) == ["Cut 0.100 · Core pin, all cavities"]
  expect tab.texts(css(".job tbody tr:has(b)"))[0] == "1 10.200 10.100 10.100 10.001"
}

test "the next trial starts from the finished steel, with no samples" {
  tab = open_tab("/")
  tab.click("Suggest a plan")
  go_to_next_trial(tab)
  expect tab.texts(css("#count")) == ["0 samples, 0 out of limits"]
  expect grid_rows(tab)[0] == "Outer width 1 42.230 41.950 – 42.050"
  tab.click("Corrections")
  expect tab.texts(css(".dimensions .badge")) == List.filled(8, "Not measured")
  expect tab.texts(css("#shrinkage dd")) == ["No estimate", "using the planned 0.50%"]
}

test "a saved file opens with its plan, and someone's own trial is only replaced after a yes" {
  set_time_limit(120s)
  tab = open_tab("/")
  tab.click("Suggest a plan")
  tab.click("Save to a file")
  [file] = tab.downloads() else panic("one file was saved")
  expect file.name == "DG-2417 T1.json"
  tab.click("Clear the plan")
  choose_file(tab, file.text().replace("Sensor cover", "Lid"))
  expect tab.texts(css("h1")) == ["Lid"] and tab.texts(css("#steel-work dd"))[0] == "2 cuts, 1 weld"

  tab.click("Trial")
  tab.click("Open the example")
  expect tab.is_visible("Replace Lid, trial T1?")
  tab.click("Cancel")
  expect tab.texts(css("h1")) == ["Lid"]
}

test "a damaged file changes nothing" {
  tab = open_tab("/")
  choose_file(tab, json.encode(example.sensor_cover()).replace(`"cavities":4`, `"cavities":2`))
  expect tab.is_visible("That isn’t a trial that was saved from this page.")
  expect tab.is_disabled("Undo")
}

test "damaged storage is reported" {
  tab = open_tab("/")
  tab.store(:local, "trial", "nonsense")
  tab.reload()
  expect tab.has_text(css(".notice"), "couldn’t be read")
}

// The four with a concession on Length, as the page saved it before requests were by cavity.
const saved_before = `{"setup":{"mold":"","part":"","material":"","round":1,"cavities":4,"shots":1,`
  + `"planned_shrinkage":0.50,"process_range":0.00},"dimensions":[{"id":1,"name":"Length",`
  + `"kind":"outer","limits":{"lower":19.950,"upper":20.050},"steel_name":"Insert 1",`
  + `"is_critical":false,"links":[],"steel_sizes":[[1,20.100],[2,20.175],[3,20.176],[4,20.250]],`
  + `"samples":[{"cavity":1,"shot":1,"size":20.000},{"cavity":2,"shot":1,"size":20.075},`
  + `{"cavity":3,"shot":1,"size":20.076},{"cavity":4,"shot":1,"size":20.150}]}],`
  + `"plan":{"removals":[],"process":0.00,"concessions":[1]}}`

test "an old concession covers every cavity, in the browser or in a file" {
  tab = if each(false, true) {
    open_saved(saved_before)
  } else {
    example = open_tab("/")
    choose_file(example, saved_before)
    example
  }

  expect labels(tab) == ["Concession", "Concession", "Concession"]
  expect plan_on_sheet(tab)
    == ["Length, cavities 2, 3 and 4: accept 19.950 – 20.150 in place of 19.950 – 20.050."]

  tab.click("Withdraw the request for cavity 4")
  tab.reload()
  expect labels(tab) == ["Concession", "Concession", "Unsettled"]
  expect plan_on_sheet(tab)
    == ["Length, cavities 2 and 3: accept 19.950 – 20.076 in place of 19.950 – 20.050."]
  expect tab.is_visible("Withdraw the request for cavity 1")
}

test "the trial after T99 is still T99, and steel that was cut to nothing starts blank" {
  bore = with_steel(measured(1, :hole, 0.95, 1.05, [[1], [1]]), [1.005, 1.005])
  setup = Setup { round: 99, cavities: 2, shots: 1, process_range: 0 }
  tab = open_trial(trial_of(setup, [Dimension { ..bore, name: "Bore" }]))
  change_steel(tab, "Cavity 1", "-1.005")
  change_steel(tab, "Cavity 2", "-1.004")
  go_to_next_trial(tab)
  expect grid_rows(tab) == ["Bore 1 0.950 – 1.050", "Bore 2 0.001 0.950 – 1.050"]
  tab.click("Corrections")
  expect tab.is_visible("Trial T99 · 2 cavities × 1 shot")
}
