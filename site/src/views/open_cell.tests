// A refused size stays open in its cell, while the rest of the page can still be used.
import random
import test_tabs { BrowserTab, becomes_true, css, open_tab, wait }
import ../helpers/shown { grid_rows, listed, messages, saved }
import ../helpers/steps {
  begin_size, cell_at, choose_file, from_a_file, go_to_next_trial, paste, replace_trial, type_in,
}
import ../helpers/trials { open_grid, trial_of }
import ../rules/fixtures { measured, with_steel }
import ../rules/trial { Setup, Trial }
import ../rules/units { Length, Mm }
import ../screen { Screen }

with test_tabs

// The trial has changed, so the page has closed the cell, and said so.
fn correct_shot_1(tab: BrowserTab) {
  expect tab.count(css(".readings input")) == 0
  expect tab.is_visible("The size wasn’t kept in Length, cavity 1, Shot 1.")
  type_in(tab, cell_at(1), "20.01")
}

test "a size that's corrected after an Undo brings back no shot, and the trial still opens" {
  set_time_limit(120s)
  var tab = open_grid(2)
  paste(tab, [["20.100", "20.000", "20.000"]])
  tab.click("Drawing")
  tab.click("Edit the trial")
  tab.type("Shots per cavity, up to 10", "3")
  tab.click("Save")
  tab.click("Measurements")
  type_in(tab, cell_at(3), "20.020")
  type_in(tab, cell_at(1), "20.0100001")
  tab.click("Undo")
  tab.click("Undo")
  correct_shot_1(tab)
  expect tab.texts(css("#count")) == ["2 samples, 0 out of limits"]

  if each(true, false) { tab.reload() } else { tab = from_a_file(tab) }
  tab.click("Measurements")
  expect grid_rows(tab) == ["Length 1 20.100 20.010 20.000 20.005 19.950 – 20.050"]
}

test "a size that's corrected after another tab's edit doesn't erase that tab's failing sample" {
  set_time_limit(120s)
  first = open_grid(2)
  paste(first, [["20.100", "20.000", "20.000"]])
  type_in(first, cell_at(1), "20,01")
  second = open_tab("/")
  second.click("Measurements")
  type_in(second, cell_at(2), "20.300")
  expect becomes_true(5s, () => first.is_visible("2 samples, 1 out of limits"))
  correct_shot_1(first)
  expect grid_rows(first) == ["Length 1 20.100 20.010 20.300 out of limits 20.155 19.950 – 20.050"]
  first.click("Corrections")
  expect listed(first) == ["Length 1 2 20.300 +0.250 20.300 Unsettled"]
}

test "a size that's corrected in the next trial doesn't bring in the last one's steel or shots" {
  set_time_limit(120s)
  tab = open_grid(2)
  paste(tab, [["20.000", "19.900", "19.900"]])
  tab.click("Corrections")
  tab.click("Suggest a plan")
  tab.click("Measurements")
  type_in(tab, cell_at(1), "20,3")
  go_to_next_trial(tab)
  correct_shot_1(tab)
  expect grid_rows(tab) == ["Length 1 20.100 20.010 20.010 19.950 – 20.050"]
  expect tab.texts(css("#count")) == ["1 sample, 0 out of limits"]
}

// Each cavity's steel size and then its shots, with up to three of each.
fn drawn_rows(edit rng: random.Rng) -> List<List<Length>> {
  shots = rng.between(1, 3)
  List.filled_by(rng.between(1, 3), _ => {
    List.filled_by(1 + shots, _ => Length(Mm.units(rng.between(19_900, 20_000))))
  })
}

fn trial_with_rows(sizes: [List<Length>]) -> Trial {
  setup = Setup { cavities: sizes.size, shots: sizes[0].size - 1 }
  dimension = measured(1, :outer, 19.95, 20.05, sizes.map(row => row[1..].map(it => it)))
  trial_of(setup, [with_steel(dimension, sizes.map(row => row[0]))])
}

test "whatever the trial has become, and whichever cell was open, a size changes that cell alone" {
  set_time_limit(240s)
  var rng = random.new(1), sizes = drawn_rows(edit rng)
  tab = open_grid(1)
  replace_trial(tab, trial_with_rows(sizes))
  for _ in 0..12 {
    (row, column) = (rng.below(sizes.size), rng.below(sizes[0].size))
    type_in(tab, cell_at(column, cavity: row + 1), "20,01")
    sizes = drawn_rows(edit rng)
    replace_trial(tab, trial_with_rows(sizes))
    label = if column == 0 { "Steel" } else { "Shot {column}" }
    expect tab.is_visible("The size wasn’t kept in Size 1, cavity {row + 1}, {label}.")
    tab.click("Dismiss")
    expect tab.count(css(".readings input")) == 0

    if row < sizes.size and column < sizes[0].size {
      type_in(tab, cell_at(column, cavity: row + 1), "20.01")
      sizes[row][column] = 20.01
    }

    expect Trial.read(saved(tab)) == some(trial_with_rows(sizes))
  }
}

test "nothing is said of a size that's kept, corrected, given up or the same as before" {
  set_time_limit(120s)
  tab = open_grid(2)
  paste(tab, [["20.1", "20", "20"]])
  type_in(tab, cell_at(0), "20.1003")
  type_in(tab, cell_at(1), " 20.0")
  type_in(tab, cell_at(2), "20,2")
  tab.press("escape")
  expect tab.count(css(".readings input")) == 0
  type_in(tab, cell_at(1), "20,3")
  tab.type(css(".readings input"), "20.03")
  tab.press("enter")
  tab.click("Undo")
  expect messages(tab).is_empty()

  type_in(tab, cell_at(1), "20,3")
  tab.click("Undo")
  expect messages(tab) == ["The size wasn’t kept in Length, cavity 1, Shot 1."]
}

// Two cavities, and `text` is left in the second's shot without Enter being pressed.
fn left_typed(text: Str) -> BrowserTab {
  tab = open_grid(1, cavities: 2)
  paste(tab, [["20.100", "20.000"], ["20.100", "20.000"]])
  tab.double_click(cell_at(1, cavity: 2))
  tab.type(css(".readings input"), text)
  tab
}

const untouched: List<Text> = [
  "Length 1 20.100 20.000 20.000 19.950 – 20.050",
  "Length 2 20.100 20.000 20.000 19.950 – 20.050",
]

test "a refused size that's left for another screen is said not to have been kept" {
  set_time_limit(120s)
  tab = left_typed(each("20,2", "20.2000001"))
  tab.click(each("Toolroom sheet", "Corrections"))
  expect tab.is_visible("The size wasn’t kept in Length, cavity 2, Shot 1.")
  tab.click("Measurements")
  expect grid_rows(tab) == untouched
}

type WayOut = tab_key | other_cell | reload | same_file | example | new_mold | no_dimensions

fn leave(tab: BrowserTab, way: WayOut) {
  match way {
    :tab_key => tab.press_in("Measurements", "right")
    :other_cell => tab.double_click(cell_at(0))
    :reload => tab.reload()
    :same_file => {
      choose_file(tab, saved(tab))
      tab.click("Replace")
    }
    :example => {
      tab.click("Trial")
      tab.click("Open the example")
      tab.click("Replace")
    }
    :new_mold => {
      tab.click("Trial")
      tab.click("Start a new mold")
      tab.click("Save")
      tab.click("Replace")
    }
    :no_dimensions => replace_trial(tab, Trial(Setup {}))
  }
}

test "however a refused size is left, that's said once, and the message stays" {
  set_time_limit(240s)
  tab = left_typed("20,2")
  leave(tab, each(WayOut.all))
  said: List<Text> = ["The size wasn’t kept in Length, cavity 2, Shot 1."]
  expect becomes_true(5s, () => messages(tab) == said)
  wait(1m)
  for it in Screen.all { tab.click(it.label) }
  expect messages(tab) == said
  tab.reload()
  expect messages(tab).is_empty()
}

test "whichever screen a refused size is left for, and whatever is wrong with it, that's said" {
  set_time_limit(240s)
  tab = open_grid(2, cavities: 2)
  others = Screen.all.filter(it => it != :measurements)
  for at, text in ["abc", "0", "-1", "10001", "20.1mm", "20.1000000"] {
    (column, cavity) = (at % 3, at / 3 + 1)
    tab.click(cell_at(column, cavity: cavity))
    begin_size(tab, text)
    tab.click(others[at % others.size].label)
    label = if column == 0 { "Steel" } else { "Shot {column}" }
    expect messages(tab) == ["The size wasn’t kept in Length, cavity {cavity}, {label}."]
    tab.click("Dismiss")
    tab.click("Measurements")
  }
}

test "a good size that's left for another screen is kept, with no message" {
  tab = left_typed("20.2")
  tab.click("Corrections")
  expect listed(tab) == ["Length 2 1 20.200 +0.150 20.200 Unsettled"] and messages(tab).is_empty()
}

test "an open cell shows the digits that were kept, and nothing is said if it's left as it was" {
  tab = open_grid(1)
  paste(tab, [["20.1004", "20.0504"]])
  tab.double_click(cell_at(0))
  expect tab.value(css(".readings input")) == "20.100"
  tab.double_click(cell_at(1))
  expect tab.value(css(".readings input")) == "20.050400"
  tab.click("Corrections")
  expect messages(tab).is_empty()
  expect listed(tab) == ["Length 1 1 20.051 +0.001 20.051 Unsettled"]
}
