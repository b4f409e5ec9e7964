import test_tabs { css, open_tab }
import ../helpers/shown { standing }

with test_tabs

test "the bench says whether an error is common or local" {
  tab = open_tab("/")
  expect tab.texts(css(".findings")) == [
    "Common error: the typical cavity runs 0.110 under the middle of the limits. No cavity stands apart from the rest.",
  ]
  tab.click("Work on Latch slot")
  expect tab.texts(css(".findings")) == [
    "No common error: the typical cavity runs near the middle of the limits. Local error: cavity 3 runs 0.068 under the typical one. Its steel is 0.068 under too, which accounts for it.",
  ]
}

test "a cut that's made by hand shows the linked dimension that it pushes out" {
  tab = open_tab("/")
  tab.click("Work on Height")
  expect tab.texts(css(".linked .standing > *")) == ["Passes", "takes 100% of this work"]
  tab.type("Drag All cavities", "50")
  expect tab.texts(css(".linked .badge")) == ["Pushed out"]
  expect tab.count(css(".linked .dot.out")) == 12
  expect tab.attribute(css("#bench svg[role=img]"), "aria-label")
    == some("A cut makes the part larger")
  expect standing(tab) == ["40", "the plan fails 12 good samples"]

  tab.click("Floor thickness")
  expect tab.texts(css(".linked .standing > *")) == ["Fixed by plan", "passes on 100% of its work"]
  expect tab.count(css("#bench input")) == 0
}

test "the sketch puts a cut in the steel, and a weld where there was plastic" {
  tab = open_tab("/")

  // The faces are at 44 and 116. An outer dimension has steel outside them, and a hole between.
  tab.type("Drag Cavity 1", "20")
  expect tab.count(css(`rect.cut:is([x="32"], [x="116"])`)) == 2
  tab.click("Work on Inner width")
  tab.type("Drag Cavity 1", "-20")
  expect tab.count(css(`rect.cut:is([x="44"], [x="104"])`)) == 2
  tab.type("Drag Cavity 1", "20")
  expect tab.count(css(`rect.weld:is([x="32"], [x="116"])`)) == 2
}
