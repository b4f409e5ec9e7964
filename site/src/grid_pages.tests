// What the page tests of the Measurements screen share.
import json
import test_tabs { BrowserTab, css, open_tab }
import ./rules/trial { Setup, Trial }
import ./trial_pages { length, open_file, open_saved }

// Nothing has been measured, and the cursor is on the first steel size.
pub fn open_grid(shots: Int, cavities: Int = 1) -> BrowserTab {
  var trial = Trial(Setup { cavities, shots, process_range: 0 })
  trial.define(length([], []))
  tab = open_saved(json.encode(trial))
  tab.click("Measurements")
  tab.click(css(".readings tr:not(:has(.repeated)) td:nth-child(3)"))
  tab
}

pub fn paste(tab: BrowserTab, lines: List<List<Text>>) {
  tab.paste(css(".readings table"), lines.map(it => it.join("\t")).join("\r\n"))
}

pub fn type_row(tab: BrowserTab, sizes: List<Text>) {
  for size in sizes {
    tab.press("enter")
    tab.type(css(".readings input"), size)
    tab.press("tab")
  }
}

pub fn rows(tab: BrowserTab) -> List<Text> { tab.texts(css(".readings tbody tr:has(span)")) }

pub fn saved(tab: BrowserTab) -> Text {
  tab.stored(:local, "trial") else panic("a trial is stored")
}

pub fn from_a_file(tab: BrowserTab) -> BrowserTab {
  tab.click("Save to a file")
  elsewhere = open_tab("/", browser: "another")
  open_file(elsewhere, tab.downloads()[0].text())
  elsewhere
}
