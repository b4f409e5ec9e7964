import test_tabs { css, open_tab }

with test_tabs

test "the first visit shows how the example's trial stands" {
  tab = open_tab("/")
  expect tab.texts(css("#at-the-trial dd")) == ["40 of 96", "samples, in 5 dimensions"]
  expect tab.texts(css("#shrinkage dd")) == ["0.62%", "the steel was sized for 0.50%"]
  expect tab.texts(css(".dimensions .badge")) == [
    "Unsettled", "Passes", "Passes", "Unsettled", "Unsettled", "Passes", "Unsettled", "Unsettled",
  ]
}

test "a failing sample is listed even though its cavity's average passes" {
  tab = open_tab("/")
  tab.scroll_by(css(".failures"), 0, 5000)
  expect tab.texts(css(".failures tr")).filter(row => row.starts_with("Screw boss"))
    == ["Screw boss 2 2 4.991 −0.009 Average passes 4.991 Unsettled"]
}

test "every screen fits a phone" {
  tab = open_tab("/")
  tab.click("Suggest a plan")
  tab.click("Work on Height")
  tab.resize(360, 740)
  for name in ["Drawing", "Measurements", "Toolroom sheet", "Customer’s copy", "Corrections"] {
    tab.click(name)
    expect not tab.overflows_horizontally(css("html"))
    expect not tab.overflows_horizontally(css("[role=tablist]"))
  }
}

test "clicking and typing at random never breaks the page" {
  set_time_limit(180s)
  tab = open_tab("/")
  tab.run_random_steps(60)
}
