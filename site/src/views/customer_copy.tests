import test_tabs { BrowserTab, css, open_tab }
import ../helpers/steps { replace_trial }
import ../helpers/trials { open_example_at, open_part, the_four }
import ../rules/fixtures { measured }
import ../rules/plan { Plan }
import ../rules/trial { Setup, Trial }
import ../rules/units { Length }

with test_tabs

fn covered(tab: BrowserTab) -> List<Text> { tab.texts(css(".covered tbody tr:has(span)")) }

test "the customer's copy has the request and its sample, and no other sample and no steel" {
  tab = open_part([the_four()])
  tab.click("Suggest a plan")
  tab.click("Customer’s copy")
  tab.set_printing(true)
  expect tab.texts(css(".title-block dd")) == ["M-7", "Clip", "POM", "T1"]
  expect tab.texts(css(".paper h2, .request dd"))
    == ["Length", "2", "19.950 – 20.050", "19.950 – 20.075"]
  expect covered(tab) == ["2 1 20.075 20.075"]
  expect tab.is_visible("Customer’s answer") and tab.is_visible("Customer’s signature")
  printed = tab.screen().lower_ascii()
  for secret in ["20.000", "20.076", "20.150", "20.175", "weld", "steel", "insert", "shrinkage"] {
    expect not printed.contains(secret)
  }
}

test "a sample is given as measured and as expected, under Chinese headings if they're wanted" {
  tab = open_tab("/")
  tab.click("Suggest a plan")
  tab.click("Customer’s copy")
  tab.click("Add Chinese headings")
  tab.resize(718, 1000)
  tab.set_printing(true)
  expect tab.texts(css("h1")) == ["Request for concession 特采申请单"]
  expect tab.texts(css(".request dd")) == ["1, 2, 3 and 4", "11.950 – 12.050", "11.935 – 12.050"]
  expect covered(tab).size == 12 and covered(tab)[8] == "3 3 11.927 11.935"
  expect not tab.overflows_horizontally(css("html")) and not tab.is_visible("Print")
}

test "the measured and expected sizes are side by side, under whole headings" {
  set_time_limit(120s)
  tab = open_tab("/")
  tab.click("Suggest a plan")
  tab.click("Customer’s copy")
  if each(false, true) { tab.click("Add Chinese headings") }
  for (width, is_printing) in [(1280, false), (360, false), (718, true)] {
    tab.resize(width, 1200)
    tab.set_printing(is_printing)
    expect covered(tab)[0] == "1 1 11.929 11.937"
    first = ".covered tr[aria-rowindex='2']"
    measured_box = tab.bounding_box(css("{first} td:nth-child(3) span"))
    expected_box = tab.bounding_box(css("{first} td:nth-child(4) span"))

    // Only the heading "Expected" holds them apart, and that's widest with its Chinese.
    expect 0.0 < expected_box.x - (measured_box.x + measured_box.width) < 120.0
    expect not tab.overflows_horizontally(css(".covered"))
    for column in 1..=4 {
      expect not tab.overflows_horizontally(css(".covered th:nth-child({column})"))
    }
  }
}

test "with no request, there's nothing to print" {
  tab = open_example_at("Customer’s copy")
  expect tab.is_visible("There’s nothing to ask the customer.") and tab.is_disabled("Print")
}

// Each dimension is requested in every cavity.
fn open_copy(dimensions: Int, shots: List<List<Length>>) -> BrowserTab {
  var trial = Trial(Setup { cavities: shots.size, shots: shots[0].size }), plan = Plan {}
  for id in 1..=dimensions {
    trial.define(measured(id, :outer, 9.95, 10.05, shots))
    plan.set_request(id, trial.setup.cavity_numbers(), true)
  }

  trial.set_plan(plan)
  tab = open_example_at("Customer’s copy")
  replace_trial(tab, trial)
  tab
}

test "a passing shot isn't covered, and a doubtful request is warned of on the screen alone" {
  tab = open_copy(1, [[10, 10], [10, 1]])
  warning = "Size 1 is doubtful in cavity 2. Check the readings before you send this."
  expect tab.is_visible(warning)
  tab.set_printing(true)
  expect covered(tab) == ["2 2 1.000 1.000"] and not tab.is_visible(warning)
}

test "a printout has each of 640 covered samples" {
  set_time_limit(120s)
  tab = open_copy(2, List.filled(64, List.filled(5, Length(9.9))))
  tab.set_printing(true)
  expect covered(tab) == List.filled_by(640, at => "{at % 320 / 5 + 1} {at % 5 + 1} 9.900 9.900")
}

test "Chinese headings that are chosen on the sheet outlast a reload, and apply here too" {
  tab = open_example_at("Toolroom sheet")
  tab.click("Add Chinese headings")
  tab.reload()
  tab.click("Customer’s copy")
  expect tab.texts(css("h1")) == ["Request for concession 特采申请单"]
}
