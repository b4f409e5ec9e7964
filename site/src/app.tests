import test_tabs { BrowserTab, css, open_tab }
import ./helpers/shown { jobs, labels }
import ./helpers/steps { cell_at, paste }

with test_tabs

test "the first visit shows how the example's trial stands" {
  tab = open_tab("/")
  expect tab.texts(css("#at-the-trial dd")) == ["40 of 96", "samples, in 5 dimensions"]
  expect tab.texts(css("#shrinkage dd")) == ["0.62%", "the steel was sized for 0.50%"]
  expect tab.texts(css(".dimensions .badge")) == [
    "Unsettled", "Passes", "Passes", "Unsettled", "Unsettled", "Passes", "Unsettled", "Unsettled",
  ]
}

test "a failing sample is listed even though its cavity's average passes" {
  tab = open_tab("/")
  tab.scroll_by(css(".failures"), 0, 5000)
  expect tab.texts(css(".failures tr")).filter(row => row.starts_with("Screw boss"))
    == ["Screw boss 2 2 4.991 −0.009 Average passes 4.991 Unsettled"]
}

test "every screen fits a phone" {
  tab = open_tab("/")
  tab.click("Suggest a plan")
  tab.click("Work on Height")
  tab.resize(360, 740)
  for name in ["Drawing", "Measurements", "Toolroom sheet", "Customer’s copy", "Corrections"] {
    tab.click(name)
    expect not tab.overflows_horizontally(css("html"))
    expect not tab.overflows_horizontally(css("[role=tablist]"))
  }
}

test "clicking and typing at random never breaks the page" {
  set_time_limit(180s)
  tab = open_tab("/")
  tab.run_random_steps(60)
}

fn add_dimension(tab: BrowserTab, name: Str, lower: Str, upper: Str) {
  tab.click("Add a dimension")
  tab.type("Name", name)
  tab.type("Lower limit, mm", lower)
  tab.type("Upper limit, mm", upper)
}

test "README.md's lid gives the sheet that it shows" {
  set_time_limit(120s)
  tab = open_tab("/")
  tab.click("Trial")
  tab.click("Start a new mold")
  tab.type("Part", "Lid")
  tab.type("Cavities", "2")
  tab.type("Shots per cavity, up to 10", "2")
  tab.click("Save")

  add_dimension(tab, "Height", "11.950", "12.050")
  tab.type("Name of the steel", "Cavity floor")
  tab.click("Save")
  add_dimension(tab, "Floor", "1.450", "1.550")
  tab.click("It has steel of its own")
  tab.click(css("dialog label", text: "Height"))
  tab.click("Save")

  tab.click("Measurements")
  tab.click(cell_at(0))
  paste(tab, [
    ["11.980", "11.918", "11.922"],
    ["11.990", "11.928", "11.932"],
    ["1.477", "1.469", "1.471"],
    ["1.548", "1.539", "1.541"],
  ])

  tab.click("Corrections")
  tab.click("Suggest a plan")
  tab.click("Toolroom sheet")
  expect tab.texts(css(".title-block dd")).last() == some("0.50% (planned 0.50%)")
  expect jobs(tab) == ["Cut 0.055 · Cavity floor, cavity 1", "1 11.980 12.035 11.920 11.975"]
  expect tab.is_visible("Remove steel, to make Height larger. This also moves Floor.")
  expect tab.texts(css("#concessions li"))
    == ["Height, cavity 2: accept 11.928 – 12.050 in place of 11.950 – 12.050."]
  expect labels(tab) == ["Fixed by plan", "Fixed by plan", "Concession", "Concession"]
}
