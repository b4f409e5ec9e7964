import ./fixtures { grant, measured, with_answer }
import ./plan { Removal }

const three_shots = measured(1, :outer, 9.95, 10.05, [[9.94, 10, 10.03]])

fn cut(depth: Removal, is_requested: Bool = false) -> Forecast {
  var forecast = Forecast { shrinkage: 0 }
  forecast.plan.set_removal(1, [1], depth)
  forecast.plan.set_request(1, [1], is_requested)
  forecast
}

test "a failing sample is listed though its average passes, and stays listed once it's fixed" {
  [line] = failures([three_shots], cut(0)) else panic("one sample fails")
  expect line.sample.shot == 1 and line.miss == -0.01 and line.has_good_average
  expect line.outcome == :unsettled
  expect failures([three_shots], cut(0.015))
    == [Failure { ..line, forecast: 9.955, outcome: :fixed }]
}

test "a good sample that the plan would fail joins the list" {
  lines = failures([three_shots], cut(0.03))
  expect lines.map(line => (line.sample.shot, line.outcome)) == [(1, :fixed), (3, :pushed_out)]
  expect tally([three_shots], lines)
    == Tally { measured: 3, failed: 1, unsettled: 1, covered: 0, granted: 0, pushed_out: 1 }
}

test "a dimension stands as its worst sample does" {
  expect outcome(cut(0), three_shots) == :unsettled and outcome(cut(0.015), three_shots) == :fixed
  expect outcome(cut(0.03), three_shots) == :pushed_out
  expect outcome(cut(0), measured(1, :outer, 9, 11, [])) == :unmeasured
  expect outcome(cut(0), measured(1, :outer, 9, 11, [[10]])) == :passes
}

test "a concession settles a miss, unless the dimension is critical" {
  asked = cut(0, is_requested: true)
  expect outcome(asked, three_shots) == :covered
  expect outcome(asked, Dimension { ..three_shots, is_critical: true }) == :unsettled
}

test "a request covers its own cavity, and no other" {
  pair = measured(1, :outer, 9.95, 10.05, [[9.94], [9.94]])
  asked = cut(0, is_requested: true)
  expect failures([pair], asked).map(line => line.outcome) == [:covered, :unsettled]
  expect outcome(asked, pair) == :unsettled
}

test "a grant covers its own cavity up to its limits, and its samples are still listed" {
  shots = measured(1, :outer, 9.95, 10.05, [[9.9, 9.899, 10.06, 10.061, 10], [9.9]])
  granted = with_answer(shots, [1], grant(9.9, 10.06))
  lines = failures([granted, measured(2, :outer, 9.95, 10.05, [[9.9]])], cut(0))
  expect lines.map(line => line.outcome)
    == [:granted, :unsettled, :granted, :unsettled, :unsettled, :unsettled]
  expect tally([granted], failures([granted], cut(0)))
    == Tally { measured: 6, failed: 5, unsettled: 3, covered: 0, granted: 2, pushed_out: 0 }
}

test "a good sample that's cut into a grant is granted, but still counts as spoiled" {
  granted = with_answer(three_shots, [1], grant(9.95, 10.06))
  expect outcome(cut(0.03), granted) == :granted and outcome(cut(0.031), granted) == :pushed_out
  expect tally([granted], failures([granted], cut(0.03))).pushed_out == 1
}

test "for a dimension, Granted is worse than Fixed by plan and better than Concession" {
  pair = with_answer(measured(1, :outer, 9.95, 10.05, [[9.94], [9.9]]), [2], grant(9.9, 10.05))
  expect outcome(cut(0.02), pair) == :granted
  expect outcome(cut(0, is_requested: true), pair) == :covered
}
