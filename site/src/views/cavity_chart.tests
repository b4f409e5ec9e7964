import test_tabs { css, open_tab }
import ../helpers/shown { cavity_statuses, chart_errors, standing }
import ../helpers/steps { change_steel, grant_limits, set_limits }
import ../helpers/trials { length, open_part, the_four }

with test_tabs

test "the chart splits a dimension's error into common and local parts" {
  tab = open_tab("/")
  tab.click("Work on Latch slot")
  expect chart_errors(tab)
    == ["−0.001 common", "0.000 local", "+0.001 local", "−0.068 local", "−0.001 local"]
  expect tab.texts(css(".lane .notable")) == ["−0.068 local"]
}

test "enlarging an outer dimension is a cut, and enlarging a hole is a weld" {
  tab = open_tab("/")
  change_steel(tab, "All cavities", "0.1")
  expect tab.texts(css(".lane .badge")) == List.filled(5, "Cut 0.100")
  expect standing(tab)[0] == "28"

  tab.click("Work on Latch slot")
  change_steel(tab, "Cavity 3", "0.07")
  expect tab.texts(css(".lane .badge")) == ["Weld 0.070"]
  expect tab.value("Steel size change for All cavities") == ""
  expect standing(tab)[0] == "25"
}

test "a sample is drawn where the plan would put it, with a ring where it was" {
  tab = open_tab("/")
  change_steel(tab, "Cavity 1", "0.1")

  // The chart runs from 41.850 to 42.150, and the first shot goes from 41.884 to 41.983.
  lane = ".lane:nth-child(3)"
  styles = ["band", "ring:nth-child(2)", "dot:nth-child(3)"].map(mark => {
    tab.attribute(css("{lane} .{mark}"), "style") else ""
  })

  expect styles[0].contains("left: 33.3%") and styles[0].contains("width: 33.3%")
  expect styles[1].contains("left: 11.3%") and styles[2].contains("left: 44.3%")
  expect tab.count(css("{lane} .out")) == 0 and tab.count(css(".lane.all .out")) == 9
}

test "a whole drag is one step to undo, and the plan outlasts a reload" {
  tab = open_tab("/")
  slider = css(`[aria-label="Drag Cavity 2"]`)
  width = tab.bounding_box(slider).width
  tab.point_at(slider, width * 0.2, 8.0)
  tab.pointer_down()
  for part in [0.3, 0.4, 0.5] { tab.point_at(slider, width * part, 8.0) }
  tab.pointer_up()

  // The cavity averaged 41.894, and the middle of the slider is 42.000.
  expect tab.texts(css(".lane .badge")) == ["Cut 0.106"]
  tab.click("Undo")
  expect tab.count(css(".lane .badge")) == 0 and tab.is_disabled("Undo")
  tab.press("ctrl+shift+z")
  tab.reload()
  expect tab.texts(css(".lane .badge")) == ["Cut 0.106"]
}

test "a correction of over ten millimeters is refused" {
  tab = open_tab("/")
  change_steel(tab, "Cavity 1", "42")
  expect tab.is_visible("A correction can be at most 10.000 mm.")
  expect tab.value("Steel size change for Cavity 1") == "0.000" and tab.is_disabled("Undo")
}

test "two drags of one slider are two steps to undo" {
  tab = open_tab("/")
  slider = css(`[aria-label="Drag Cavity 2"]`)
  for part in [0.5, 0.7] {
    tab.point_at(slider, tab.bounding_box(slider).width * part, 8.0)
    tab.pointer_down()
    tab.pointer_up()
  }

  tab.click("Undo")
  expect tab.texts(css(".lane .badge")) == ["Cut 0.106"]
}

test "the chart draws a grant on its own row, and widens to hold it" {
  tab = open_part([the_four()])
  grant_limits(tab, "cavity 2", "19.8", "20.1")

  // The chart runs from 19.750 to 20.250.
  style = tab.attribute(css(".lane:nth-child(4) .grant"), "style") else ""
  expect style.contains("left: 10%") and style.contains("width: 60%")
  expect tab.count(css(".grant")) == 1 and cavity_statuses(tab) == ["Granted 19.800 – 20.100"]
}

test "a mistyped cavity has no say in the errors, so no sound one is blamed" {
  tab = open_part([length([20.1, 20.1, 20.1], [[20], [12], [19.9]])], process_range: 0.1)
  expect tab.texts(css(".findings")) == [
    "Common error: the typical cavity runs 0.050 under the middle of the limits. Local error: cavities 1 and 3 are 0.100 apart. In cavity 2 the steel and the parts differ by over 10%, so check for a typing slip.",
  ]
  expect chart_errors(tab) == ["−0.050 common", "+0.050 local", "doubtful", "−0.050 local"]
  expect tab.count(css(".lane:not(.all) .dot")) == 3
  expect not tab.screen().contains("gate") and not tab.screen().contains("cooling")
}

test "a boss that's doubtful in every cavity is given no error, and isn't called unmeasured" {
  tab = open_tab("/")
  set_limits(tab, "Screw boss", "5", "50.8")
  tab.click("Work on Screw boss")
  expect chart_errors(tab) == List.filled(5, "doubtful") and tab.count(css(".lane.all .dot")) == 12
  slips = List.filled_by(4, at => {
    "In cavity {at + 1} a limit and the parts differ by over 10%, so check for a typing slip."
  })

  expect tab.texts(css(".findings")) == [slips.join(" ")]
}

test "a doubtful cavity and a blank one are told apart on the chart" {
  tab = open_part([length([], [[], [12]])], process_range: 0.1)
  expect chart_errors(tab) == ["doubtful", "not measured", "doubtful"]
}
