// What a page test does, where that takes more than one click.
import json
import test_tabs { BrowserTab, css, open_tab }
import ../rules/trial { Trial }

// Does something on another screen, and comes back to the one that was showing.
pub fn visit(tab: BrowserTab, screen: Str, work: fn()) {
  [showing] = tab.texts(css("[role=tab][aria-selected=true]")) else panic("one screen is showing")
  tab.click(screen)
  work()
  tab.click(showing)
}

// Whole trials.

// The page hears this as another tab's change.
pub fn replace_trial(tab: BrowserTab, trial: Trial) {
  tab.store(:local, "trial", json.encode(trial))
}

pub fn choose_file(tab: BrowserTab, text: Str) {
  tab.add_file("trial.json", "application/json", text.bytes)
  tab.type(css("input[type=file]"), "trial.json")
}

// Saves the trial to a file, and gives a tab of another browser that has opened it.
pub fn from_a_file(tab: BrowserTab) -> BrowserTab {
  tab.click("Save to a file")
  [file] = tab.downloads() else panic("one file was saved")
  elsewhere = open_tab("/", browser: "another")
  choose_file(elsewhere, file.text())
  elsewhere
}

pub fn go_to_next_trial(tab: BrowserTab) {
  tab.click("Trial")
  tab.click("Start this mold’s next trial")
  tab.click("Start")
}

// The drawing.

pub fn set_limits(tab: BrowserTab, name: Str, lower: Str, upper: Str) {
  visit(tab, "Drawing", () => {
    tab.click("Edit {name}")
    tab.type("Lower limit, mm", lower)
    tab.type("Upper limit, mm", upper)
    tab.click("Save")
  })
}

// The grid.

// A cell of the first dimension. The steel size is column 0, and the shots follow it.
pub fn cell_at(column: Int, cavity: Int = 1) -> Text {
  css(".readings tbody tr[aria-rowindex='{cavity + 1}'] td:nth-child({column + 3})")
}

pub fn cell_showing(text: Str) -> Text { css("td", text: text) }

// Pastes a block at the cursor.
pub fn paste(tab: BrowserTab, lines: List<List<Text>>) {
  tab.paste(css(".readings table"), lines.map(it => it.join("\t")).join("\r\n"))
}

// Opens the cell at the cursor and types in it, but doesn't leave it.
pub fn begin_size(tab: BrowserTab, text: Str) {
  tab.press("enter")
  tab.type(css(".readings input"), text)
}

// Types sizes one after another, from the cursor on.
pub fn type_row(tab: BrowserTab, sizes: List<Text>) {
  for size in sizes {
    begin_size(tab, size)
    tab.press("tab")
  }
}

pub fn type_in(tab: BrowserTab, cell: Str, text: Str) {
  tab.click(cell)
  type_row(tab, [text])
}

// From any screen, pastes a block at the cell that shows `shown`.
pub fn paste_over(tab: BrowserTab, shown: Str, lines: List<List<Text>>) {
  visit(tab, "Measurements", () => {
    tab.click(cell_showing(shown))
    paste(tab, lines)
  })
}

// The Corrections screen. `cavities` is as a row's controls have it: "Cavity 2" or "all cavities".

pub fn change_steel(tab: BrowserTab, cavities: Str, change: Str) {
  tab.type("Steel size change for {cavities}", change)
  tab.press("enter")
}

pub fn refuse(tab: BrowserTab, cavities: Str) {
  tab.click("Customer’s answer for {cavities}")
  tab.type("Answer", "refused")
  tab.click("Save")
}

pub fn grant_limits(tab: BrowserTab, cavities: Str, lower: Str, upper: Str) {
  tab.click("Customer’s answer for {cavities}")
  tab.type("Lower limit, mm", lower)
  tab.type("Upper limit, mm", upper)
  tab.click("Save")
}
