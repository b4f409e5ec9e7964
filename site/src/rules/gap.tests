import ./fixtures { measured, with_steel }
import ./units { Length }

// Each cavity has a sample of 20. Gives each odd one, with its gap and the median.
fn odd_with(steel: List<Length>) -> List<(Int, Mm, Mm)> {
  length = measured(1, :outer, 19.95, 20.05, steel.map(_ => [Length(20)]))
  odd_gaps([with_steel(length, steel)]).map(it => (it.cavity, it.gap, it.median))
}

test "a lone cavity has no gap to compare with, and nor has one beside a doubtful cavity" {
  expect odd_with([]).is_empty() and odd_with([21]).is_empty() and odd_with([21, 2.01]).is_empty()
}

test "of two cavities, both are named once their gaps are well over 0.200 apart" {
  expect odd_with([20.1, 20.3]).is_empty()
  expect odd_with([20.1, 20.46]) == [(1, 0.1, 0.28), (2, 0.46, 0.28)]
}

test "a median that falls between microns is rounded away from zero" {
  expect odd_with([20.1, 20.301]) == [(1, 0.1, 0.201)]
  expect odd_with([19.9, 19.699]) == [(1, -0.1, -0.201)]
}

test "the lines are in the cavities' order, whichever steel size was typed first" {
  var length = measured(1, :outer, 19.95, 20.05, [[20], [20]])
  length.steel_sizes[2] = 20.1
  length.steel_sizes[1] = 20.5
  expect odd_gaps([length]).map(it => it.cavity) == [1, 2]
}
