import test_tabs { css }
import ../helpers/shown { grid_rows }
import ../helpers/steps { begin_size, cell_showing, paste }
import ../helpers/trials { open_example_at }

with test_tabs

test "a typed sample is judged at once, and changes its cavity's average" {
  tab = open_example_at("Measurements")
  tab.click(cell_showing("37.972"))
  begin_size(tab, "38.1")
  tab.press("enter")
  expect grid_rows(tab)[4]
    == "Inner width 1 38.210 38.100 out of limits 37.981 37.976 38.019 37.940 – 38.060"
  expect tab.texts(css("#count")) == ["96 samples, 41 out of limits"]
}

test "a block that's pasted from a spreadsheet is one step to undo" {
  tab = open_example_at("Measurements")
  tab.click(cell_showing("42.150"))

  // A spreadsheet may end each line with a bare newline, even the last.
  tab.paste(css(".readings table"), "42.26\t42\t42.01\t42.02\n42.27\t41.99\t\t42.01\n")
  expect grid_rows(tab)[0] == "Outer width 1 42.260 42.000 42.010 42.020 42.010 41.950 – 42.050"
  expect grid_rows(tab)[1] == "Outer width 2 42.270 41.990 42.010 42.000 41.950 – 42.050"
  expect tab.texts(css("#count")) == ["95 samples, 34 out of limits"]
  tab.click("Undo")
  expect tab.texts(css("#count")) == ["96 samples, 40 out of limits"] and tab.is_disabled("Undo")
}

test "what isn't a size is refused" {
  tab = open_example_at("Measurements")
  tab.click(cell_showing("37.972"))
  for text in ["abc", "-1", "0", "37.9721234"] {
    begin_size(tab, text)
    tab.press("enter")
    tab.press("escape")
    expect tab.is_disabled("Undo")
  }

  tab.press("delete")
  expect tab.texts(css("#count")) == ["95 samples, 40 out of limits"]
}

test "each of ten shots keeps its own column" {
  tab = open_example_at("Drawing")
  tab.click("Edit the trial")
  tab.type("Shots per cavity, up to 10", "10")
  tab.click("Save")
  tab.click("Measurements")
  tab.click(cell_showing("38.210"))
  shots = List.filled_by(10, index => "38.00{index}")
  paste(tab, [["38.2"] + shots])
  expect grid_rows(tab)[4] == "Inner width 1 38.200 {shots.join(" ")} 38.005 37.940 – 38.060"
}
