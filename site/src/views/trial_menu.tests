import test_tabs { css, open_tab }
import ../helpers/shown { grid_rows }
import ../helpers/steps { cell_at, choose_file, go_to_next_trial, paste }

with test_tabs

test "a new mold goes from an empty drawing to the toolroom's sheet" {
  set_time_limit(120s)
  tab = open_tab("/")
  tab.click("Start your own mold")
  tab.type("Part", "Bushing")
  tab.type("Cavities", "2")
  tab.type("Shots per cavity, up to 10", "2")
  tab.click("Save")
  expect not tab.is_visible("Start your own mold")
  tab.click("Corrections")
  tab.click("Go to the drawing")

  tab.click("Add a dimension")
  tab.type("Name", "Bore")
  tab.type("Kind", "hole")
  tab.type("Lower limit, mm", "9.95")
  tab.type("Upper limit, mm", "10.05")
  tab.type("Name of the steel", "Core pin")
  tab.click("Save")

  tab.click("Measurements")
  tab.click(cell_at(0))
  paste(tab, [["10.2", "10.09", "10.11"], ["10.2", "10.1", "10.1"]])
  tab.click("Corrections")
  expect tab.texts(css("#shrinkage dd"))[0] == "0.98%"
  tab.click("Suggest a plan")
  tab.click("Toolroom sheet")
  expect tab.texts(css(".job h3")) == ["Cut 0.100 · Core pin, all cavities"]
  expect tab.texts(css(".job tbody tr:has(b)"))[0] == "1 10.200 10.100 10.100 10.001"
}

test "the next trial starts from the finished steel, with no samples" {
  tab = open_tab("/")
  tab.click("Suggest a plan")
  go_to_next_trial(tab)
  expect tab.texts(css("#count")) == ["0 samples, 0 out of limits"]
  expect grid_rows(tab)[0] == "Outer width 1 42.230 41.950 – 42.050"
  tab.click("Corrections")
  expect tab.texts(css(".dimensions .badge")) == List.filled(8, "Not measured")
  expect tab.texts(css("#shrinkage dd")) == ["No estimate", "using the planned 0.50%"]
}

test "a saved file opens with its plan, and someone's own trial is only replaced after a yes" {
  set_time_limit(120s)
  tab = open_tab("/")
  tab.click("Suggest a plan")
  tab.click("Save to a file")
  [file] = tab.downloads() else panic("one file was saved")
  expect file.name == "DG-2417 T1.json"
  tab.click("Clear the plan")
  choose_file(tab, file.text().replace("Sensor cover", "Lid"))
  expect tab.texts(css("h1")) == ["Lid"] and tab.texts(css("#steel-work dd"))[0] == "2 cuts, 1 weld"

  tab.click("Trial")
  tab.click("Open the example")
  expect tab.is_visible("Replace Lid, trial T1?")
  tab.click("Cancel")
  expect tab.texts(css("h1")) == ["Lid"]
}

test "a damaged file changes nothing" {
  tab = open_tab("/")
  choose_file(tab, json.encode(example.sensor_cover()).replace(`"cavities":4`, `"cavities":2`))
  expect tab.is_visible("That isn’t a trial that was saved from this page.")
  expect tab.is_disabled("Undo")
}

test "damaged storage is reported" {
  tab = open_tab("/")
  tab.store(:local, "trial", "nonsense")
  tab.reload()
  expect tab.has_text(css(".notice"), "couldn’t be read")
}
