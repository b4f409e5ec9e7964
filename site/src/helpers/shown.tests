// What a page test reads back.
import test_tabs { BrowserTab, css }
import ./steps { visit }

// The trial as the browser has it.
pub fn saved(tab: BrowserTab) -> Text {
  tab.stored(:local, "trial") else panic("a trial is stored")
}

// The warnings that have popped up.
pub fn messages(tab: BrowserTab) -> List<Text> {
  tab.texts(css("[data-kind=warning]")).map(it => it.replace(" ×", ""))
}

// The Measurements screen.

pub fn grid_rows(tab: BrowserTab) -> List<Text> { tab.texts(css(".readings tbody tr:has(span)")) }

// The Corrections screen.

// The count of unsettled samples, and the line under it.
pub fn standing(tab: BrowserTab) -> List<Text> { tab.texts(css("#after-the-plan dd")) }

// What each cavity's row says of its request or its answer, if it has one.
pub fn cavity_statuses(tab: BrowserTab) -> List<Text> { tab.texts(css(".lane .status")) }

// The errors down the side of the chart.
pub fn chart_errors(tab: BrowserTab) -> List<Text> { tab.texts(css(".lane .error")) }

// Each of these three gives a card's title and then its detail.
pub fn cards(tab: BrowserTab) -> List<Text> { tab.texts(css(".ways li > :not(button)")) }

pub fn open_cards(tab: BrowserTab) -> List<Text> {
  tab.texts(css(".ways li:not(.closed) > :not(button)"))
}

pub fn closed_cards(tab: BrowserTab) -> List<Text> { tab.texts(css(".ways li.closed > *")) }

pub fn open_titles(tab: BrowserTab) -> List<Text> { tab.texts(css(".ways li:not(.closed) b")) }

// The Corrections screen or the toolroom's sheet, whichever is showing.

// The lines of the list of failing samples.
pub fn listed(tab: BrowserTab) -> List<Text> { tab.texts(css(".failures tr:has(.badge)")) }

// Just the outcome of each of those.
pub fn labels(tab: BrowserTab) -> List<Text> { tab.texts(css(".failures .badge")) }

pub fn doubt_warnings(tab: BrowserTab) -> List<Text> { tab.texts(css(".doubts li")) }

pub fn gap_warnings(tab: BrowserTab) -> List<Text> { tab.texts(css(".odd-gaps li")) }

// The toolroom's sheet, from any screen.

pub fn on_sheet(tab: BrowserTab, selector: Str) -> List<Text> {
  var found = List<Text>()
  visit(tab, "Toolroom sheet", () => found = tab.texts(css(selector)))
  found
}

// Each job's heading, and then its rows: the cavity, the steel now and finished, and the part.
pub fn jobs(tab: BrowserTab) -> List<Text> { on_sheet(tab, ".job h3, .job tbody tr:has(b)") }

// Each job's heading, and then each request.
pub fn plan_on_sheet(tab: BrowserTab) -> List<Text> { on_sheet(tab, ".job h3, #concessions li") }
