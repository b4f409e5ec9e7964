import test_tabs { BrowserTab, css }
import ../helpers/shown { cavity_statuses, jobs, labels, on_sheet, open_cards }
import ../helpers/steps { grant_limits, refuse }
import ../helpers/trials { open_part, the_four }

with test_tabs

fn rows_that_can_ask(tab: BrowserTab) -> List<Bool> {
  List.filled_by(4, at => tab.is_visible("Ask for a concession in cavity {at + 1}"))
}

test "no row can ask where nothing misses, where there's a doubt, or for a critical dimension" {
  expect rows_that_can_ask(open_part([the_four()])) == [false, true, true, true]
  expect rows_that_can_ask(open_part([the_four(first: 2)])) == [false, true, true, true]
  expect rows_that_can_ask(open_part([Dimension { ..the_four(), is_critical: true }]))
    == List.filled(4, false)
}

fn is_request_offered_in_2(tab: BrowserTab) -> Bool {
  tab.is_visible("Ask for a concession in cavity 2")
    or open_cards(tab).any(it => it.ends_with("20.075 in cavity 2."))
}

test "a refusal replaces the request, and the cavity is welded, even after the plan is cleared" {
  tab = open_part([the_four()])
  expect is_request_offered_in_2(tab)
  tab.click("Suggest a plan")
  refuse(tab, "cavity 2")
  expect cavity_statuses(tab) == ["Refused"]
    and labels(tab)[0] == "Unsettled"
    and not is_request_offered_in_2(tab)
  tab.click("Suggest the rest")
  welds: List<Text> = [
    "Weld 0.075 · Insert 1, cavities 2 and 3",
    "2 20.175 20.100 20.075 20.000",
    "3 20.176 20.101 20.076 20.001",
    "Weld 0.150 · Insert 1, cavity 4",
    "4 20.250 20.100 20.150 20.001",
  ]
  expect jobs(tab) == welds
  tab.click("Clear the plan")
  tab.click("Suggest a plan")
  expect jobs(tab) == welds
  expect on_sheet(tab, "#concessions li, #grants li, #refusals li")
    == ["Length, cavity 2: has to be within 19.950 – 20.050."]
  tab.click("Customer’s copy")
  expect tab.is_visible("There’s nothing to ask the customer.")
}

test "recording, changing and clearing an answer are each one step to undo" {
  tab = open_part([the_four()])
  tab.click("Ask for a concession in cavity 2")
  refuse(tab, "cavity 2")
  grant_limits(tab, "cavity 2", "19.9", "20.1")
  tab.click("Clear the answer for cavity 2")
  expect cavity_statuses(tab).is_empty() and is_request_offered_in_2(tab)
  for said in ["Granted 19.900 – 20.100", "Refused", "Concession requested"] {
    tab.click("Undo")
    expect cavity_statuses(tab) == [said]
  }
}

test "a critical dimension takes no answer" {
  expect open_part([the_four()]).count(css("#bench .answer")) == 5
  expect open_part([Dimension { ..the_four(), is_critical: true }]).count(css("#bench .answer"))
    == 0
}

test "a double click clears a refusal, and doesn't go on to ask again" {
  tab = open_part([the_four()])
  refuse(tab, "cavity 2")
  tab.double_click("Clear the answer for cavity 2")
  expect cavity_statuses(tab).is_empty()
  tab.double_click("Ask for a concession in cavity 2")
  expect cavity_statuses(tab) == ["Concession requested"]
}
