import decimal
import random
import test_tabs { BrowserTab, css }
import ../helpers/shown { grid_rows, jobs, labels, listed, on_sheet, saved }
import ../helpers/steps {
  begin_size, cell_at, cell_showing, change_steel, from_a_file, grant_limits, paste, paste_over,
  set_limits, type_in, type_row,
}
import ../helpers/trials { length, open_example_at, open_grid, open_part }
import ../rules/fixtures { measured }

with test_tabs

test "a typed sample is judged at once, and changes its cavity's average" {
  tab = open_example_at("Measurements")
  tab.click(cell_showing("37.972"))
  begin_size(tab, "38.1")
  tab.press("enter")
  expect grid_rows(tab)[4]
    == "Inner width 1 38.210 38.100 out of limits 37.981 37.976 38.019 37.940 – 38.060"
  expect tab.texts(css("#count")) == ["96 samples, 41 out of limits"]
}

test "a block that's pasted from a spreadsheet is one step to undo" {
  tab = open_example_at("Measurements")
  tab.click(cell_showing("42.150"))

  // A spreadsheet may end each line with a bare newline, even the last.
  tab.paste(css(".readings table"), "42.26\t42\t42.01\t42.02\n42.27\t41.99\t\t42.01\n")
  expect grid_rows(tab)[0] == "Outer width 1 42.260 42.000 42.010 42.020 42.010 41.950 – 42.050"
  expect grid_rows(tab)[1] == "Outer width 2 42.270 41.990 42.010 42.000 41.950 – 42.050"
  expect tab.texts(css("#count")) == ["95 samples, 34 out of limits"]
  tab.click("Undo")
  expect tab.texts(css("#count")) == ["96 samples, 40 out of limits"] and tab.is_disabled("Undo")
}

test "what isn't a size is refused" {
  tab = open_example_at("Measurements")
  tab.click(cell_showing("37.972"))
  for text in ["abc", "-1", "0", "37.9721234"] {
    begin_size(tab, text)
    tab.press("enter")
    tab.press("escape")
    expect tab.is_disabled("Undo")
  }

  tab.press("delete")
  expect tab.texts(css("#count")) == ["95 samples, 40 out of limits"]
}

test "each of ten shots keeps its own column" {
  tab = open_example_at("Drawing")
  tab.click("Edit the trial")
  tab.type("Shots per cavity, up to 10", "10")
  tab.click("Save")
  tab.click("Measurements")
  tab.click(cell_showing("38.210"))
  shots = List.filled_by(10, index => "38.00{index}")
  paste(tab, [["38.2"] + shots])
  expect grid_rows(tab)[4] == "Inner width 1 38.200 {shots.join(" ")} 38.005 37.940 – 38.060"
}

test "a refused paste names the dimension, the cavity and the column" {
  tab = open_grid(1, cavities: 2)
  before = saved(tab)
  paste(tab, [["20.100", "20.000"], ["20.100", "abc"]])
  expect tab.is_visible(
    "Nothing was changed. In Length, cavity 2, Shot 1: This isn't in the right format."
  )
  expect saved(tab) == before
}

fn marked_rows(tab: BrowserTab) -> List<Text> { tab.texts(css(".readings tr:has(.doubtful)")) }

test "the grid marks each doubtful row, passing or not, and no plain miss, until it's corrected" {
  tab = open_part(
    [
      length([20.1, 20.175, 2.01, 20.25], [[2], [20.075], [20], [20.15]]),
      measured(2, :outer, 9.95, 10.05, [[10], [10], [9.9], [10]]),
    ],
    process_range: 0.1,
  )
  tab.click("Check the readings")
  passing = "Doubtful Length 3 2.010 20.000 20.000 19.950 – 20.050"
  expect marked_rows(tab)
    == ["Doubtful Length 1 20.100 2.000 out of limits 2.000 19.950 – 20.050", passing]

  tab.click("Corrections")
  paste_over(tab, "2.000 out of limits", [["20"]])
  tab.click("Check the readings")
  expect marked_rows(tab) == [passing]
}

fn paste_report(tab: BrowserTab) {
  paste(tab, [
    ["20.1003", "20.0012", "20.0031", "19.9987"],
    ["20.2498", "20.1502", "20.1478", "20.1520"],
  ])
}

test "a pasted report is rounded to the micron, and the plan goes by the rounded sizes" {
  tab = open_grid(3, cavities: 2)
  paste_report(tab)
  expect grid_rows(tab) == [
    "Length 1 20.100 20.001 20.003 19.999 20.001 19.950 – 20.050",
    "Length 2 20.250 20.151 out of limits 20.148 out of limits 20.152 out of limits 20.150 19.950 – 20.050",
  ]
  tab.click("Corrections")
  expect tab.texts(css("#shrinkage dd"))[0] == "0.49%"
  expect tab.texts(css("#at-the-trial dd"))[0] == "3 of 6"
  tab.click("Suggest a plan")
  expect jobs(tab) == ["Weld 0.150 · Insert 1, cavity 2", "2 20.250 20.100 20.150 20.001"]
}

test "one Undo takes back a whole report" {
  tab = open_grid(3, cavities: 2)
  paste_report(tab)
  tab.click("Undo")
  expect grid_rows(tab) == ["Length 1 19.950 – 20.050", "Length 2 19.950 – 20.050"]
  expect tab.is_disabled("Undo")
}

test "half a micron goes up, whether it's typed or pasted" {
  sizes: List<Text> = ["20.1005", "20.0005", "20.00049", "19.9995", "20.012345"]
  tab = open_grid(4)
  if each(true, false) { type_row(tab, sizes) } else { paste(tab, [sizes]) }
  shown: List<Text> = ["Length 1 20.101 20.001 20.000 20.000 20.012 20.003 19.950 – 20.050"]
  expect grid_rows(tab) == shown
  tab.reload()
  tab.click("Measurements")
  expect grid_rows(tab) == shown
}

// All that's saved and shown of one row, once it has a request.
fn everything_from(sizes: List<Text>) -> List<Text> {
  tab = open_grid(2)
  paste(tab, [sizes])
  tab.click("Corrections")
  tab.click("Ask for a concession in cavity 1")
  var seen: List<Text> = [saved(tab)]
  for name in ["Drawing", "Measurements", "Corrections", "Toolroom sheet", "Customer’s copy"] {
    tab.click(name)
    seen.push(tab.screen())
  }

  tab.close()
  seen
}

test "zeros after a size change no screen, no paper and nothing that's saved" {
  padded = everything_from(["20.1000", "20.0300", "19.900000"])
  expect padded == everything_from(["20.1", "20.03", "19.9"])
  expect padded[2].contains("20.100 20.030 19.900") and padded[5].contains("1 2 19.900 19.900")
}

fn expect_the_cut(tab: BrowserTab) {
  expect listed(tab) == ["Length 1 1 19.900 −0.050 20.000 Fixed by plan"]
  expect jobs(tab) == ["Cut 0.100 · Insert 1, cavity 1", "1 20.000 20.100 19.900 20.000"]
}

test "a rounded size gives the same plan after a reload, and from a file" {
  set_time_limit(120s)
  tab = open_grid(1)
  paste(tab, [["19.99962", "19.90038"]])
  expect grid_rows(tab) == ["Length 1 20.000 19.900 out of limits 19.900 19.950 – 20.050"]
  tab.click("Corrections")
  tab.click("Suggest a plan")
  expect_the_cut(tab)
  tab.reload()
  expect_the_cut(tab)
  expect_the_cut(from_a_file(tab))
}

test "a shot that's outside the limits goes away from them, on either side of half a micron" {
  tab = open_grid(4)
  paste(tab, [["20.1", "20.050499", "20.0505", "19.9495", "19.949499"]])
  expect grid_rows(tab) == [
    "Length 1 20.100 20.051 out of limits 20.051 out of limits 19.949 out of limits 19.949 out of limits 20.000 19.950 – 20.050",
  ]
}

test "a refused size changes nothing, and the message says where it is and why" {
  (size, reason) = each(
    ("20.0012345", "can have six decimals at most"),
    ("abc", "This isn't in the right format."),
    ("0.0004", "must be above 0, and at most 10,000 mm"),
    ("0", "must be above 0, and at most 10,000 mm"),
  )
  tab = open_grid(2)
  paste(tab, [["20.1003", "20.0012", size]])
  expect tab.is_visible("Nothing was changed. In Length, cavity 1, Shot 2: {reason}")
  type_row(tab, [size])
  expect tab.is_visible("Steel: {reason}")
  tab.press("escape")
  expect grid_rows(tab) == ["Length 1 19.950 – 20.050"] and tab.is_disabled("Undo")
}

test "a rounded slip is still doubtful, and is offered no cut, weld or request" {
  tab = open_grid(1)
  paste(tab, [["20.1003", "2.0004"]])
  expect grid_rows(tab) == ["Doubtful Length 1 20.100 2.000 out of limits 2.000 19.950 – 20.050"]
  tab.click("Corrections")
  expect tab.texts(css(".ways li b")) == ["No cut or weld", "No process change", "No concession"]
  expect not tab.is_visible("Ask for a concession in cavity 1")
}

test "the drawing's limits, granted limits and steel size changes refuse a fourth decimal" {
  tab = open_part([length([20.175], [[20.075]])])
  before = saved(tab)
  change_steel(tab, "Cavity 1", "0.0505")
  expect saved(tab) == before

  grant_limits(tab, "cavity 1", "19.95", "20.0755")
  expect tab.is_visible("The customer’s answer for Length") and saved(tab) == before
  tab.click("Cancel")

  tab.click("Drawing")
  tab.click("Edit Length")
  tab.type("Upper limit, mm", "20.0505")
  tab.click("Save")
  expect tab.is_visible("Upper limit, mm") and saved(tab) == before
}

test "a shot that's outside the limits by less than half a micron is listed, typed or pasted" {
  sizes: List<Text> = ["20.1004", "20.0504", "19.9495", "20.050001"]
  tab = open_grid(3)
  if each(true, false) { type_row(tab, sizes) } else { paste(tab, [sizes]) }
  expect grid_rows(tab) == [
    "Length 1 20.100 20.051 out of limits 19.949 out of limits 20.051 out of limits 20.017 19.950 – 20.050",
  ]
  tab.click("Corrections")
  expect listed(tab) == [
    "Length 1 1 20.051 +0.001 Average passes 20.051 Unsettled",
    "Length 1 2 19.949 −0.001 Average passes 19.949 Unsettled",
    "Length 1 3 20.051 +0.001 Average passes 20.051 Unsettled",
  ]
}

test "a shot that's on a limit or just inside it isn't listed" {
  tab = open_grid(4)
  paste(tab, [["20.1", "20.0500", "19.9500", "20.0496", "19.9504"]])
  expect grid_rows(tab) == ["Length 1 20.100 20.050 19.950 20.050 19.950 20.000 19.950 – 20.050"]
  tab.click("Corrections")
  expect listed(tab).is_empty()
}

test "a shot is judged by the limits as they now stand, after another edit and a reopening" {
  set_time_limit(120s)
  var tab = open_grid(2)
  set_limits(tab, "Length", "19.95", "20.06")
  tab.click(cell_at(0))
  paste(tab, [["20.1", "20.0504", "20.000"]])
  expect grid_rows(tab) == ["Length 1 20.100 20.050 20.000 20.025 19.950 – 20.060"]
  type_in(tab, cell_showing("20.000"), "20.010")
  if each(true, false) { tab.reload() } else { tab = from_a_file(tab) }

  tab.click("Measurements")
  set_limits(tab, "Length", "19.95", "20.05")
  expect grid_rows(tab) == ["Length 1 20.100 20.051 out of limits 20.010 20.031 19.950 – 20.050"]
  tab.click("Corrections")
  expect listed(tab) == ["Length 1 1 20.051 +0.001 Average passes 20.051 Unsettled"]

  tab.click("Measurements")
  set_limits(tab, "Length", "19.95", "20.06")
  expect grid_rows(tab) == ["Length 1 20.100 20.050 20.010 20.030 19.950 – 20.060"]
  tab.click("Corrections")
  expect listed(tab).is_empty()
}

test "a shot that's just beyond its grant isn't granted" {
  set_time_limit(120s)
  tab = open_grid(1)
  paste(tab, [["20.175", "20.0754"]])
  expect grid_rows(tab) == ["Length 1 20.175 20.076 out of limits 20.076 19.950 – 20.050"]
  tab.click("Corrections")
  tab.click("Ask for a concession in cavity 1")
  expect tab.is_visible("The customer is asked to accept 19.950 – 20.076 in cavity 1.")
  grant_limits(tab, "cavity 1", "19.95", "20.075")
  expect labels(tab) == ["Unsettled"]
  grant_limits(tab, "cavity 1", "19.95", "20.076")
  expect labels(tab) == ["Granted"]
}

// In millionths of a millimeter. It's within two microns of `near`, and often only just off one.
fn drawn_shot(edit rng: random.Rng, near: [Int]) -> Int {
  microns = near[rng.below(near.size)] + rng.between(-1, 1)
  1000 * microns + [0, 1, -1, 499, 500, -500, -501, rng.between(-999, 999)][rng.below(8)]
}

// How the list's line begins for each shot that's outside the limits, which are in microns.
fn due_lines(shots: [List<Int>], lower: Int, upper: Int) -> List<Text> {
  var due = List<Text>()
  for cavity, row in shots {
    for shot, entered in row {
      if 1000 * lower <= entered <= 1000 * upper { continue }
      microns = if entered > 1000 * upper { entered.ceil_div(1000) } else { entered / 1000 }
      due.push("Length {cavity + 1} {shot + 1} {decimal.text(microns, 3)}")
    }
  }

  due
}

test "whatever is entered, and whatever the limits become, just the shots outside them are listed" {
  set_time_limit(120s)
  var rng = random.new(each(1, 2))
  limits = [(19_950, 20_050), (19_940, 20_060), (19_951, 20_049), (19_949, 20_051)]
  shots = List.filled_by(6, _ => {
    List.filled_by(10, _ => drawn_shot(edit rng, [19_940, 19_950, 20_050, 20_060]))
  })

  tab = open_grid(10, cavities: 6)
  paste(tab, shots.map(row => ["20.1"] + row.map(it => decimal.text(it, 6))))
  for (lower, upper) in limits {
    set_limits(tab, "Length", decimal.text(lower, 3), decimal.text(upper, 3))
    if rng.chance(0.5) { tab.reload() }
    expect on_sheet(tab, ".failures tr:has(.badge)").map(it => it.words().list()[..4].join(" "))
      == due_lines(shots, lower, upper)
  }
}

test "opening a shot's cell loses none of its digits, and typing the size that it shows does" {
  set_time_limit(120s)
  tab = open_grid(2)
  paste(tab, [["20.1", "20.0504", "20.0504"]])
  tab.press("right")
  tab.press("enter")
  tab.press("tab")
  type_row(tab, ["20.051"])
  set_limits(tab, "Length", "19.95", "20.06")
  expect grid_rows(tab) == ["Length 1 20.100 20.050 20.051 20.051 19.950 – 20.060"]
}
