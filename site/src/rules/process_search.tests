import ./advice { ways_to_settle }
import ./fixtures { grant, measured, request, untouched, with_answer }
import ./suggested_plan { settle_all }

test "the process isn't changed if that would push another dimension out" {
  short = measured(1, :outer, 99.9, 100.1, [[99.85]])
  full = measured(2, :hole, 79.95, 80.05, [[80.04]])
  ways = ways_to_settle([short, full], Forecast { shrinkage: 0.5 }, short, 0.1)
  expect ways.last() == some(:closed(:harms(:process(-0.05), "Size 2")))
}

test "the process is never asked to take the shrinkage below nothing" {
  short = measured(1, :outer, 99.9, 100.1, [[99.85]])
  expect ways_to_settle([short], Forecast { shrinkage: 0.05 }, short, 0.1)[0]
    == :open(:process(-0.05))
  expect ways_to_settle([short], Forecast { shrinkage: 0.04 }, short, 0.1)
    .has(:closed(:beyond_process))
}

test "the process can settle one cavity, though it can't bring in another that's requested" {
  long = measured(1, :outer, 99.9, 100.1, [[100.12], [100.3]])
  expect ways_to_settle([long], untouched, long, 0.1).has(:closed(:beyond_process))
  start = applied(untouched, request(1, [2]))
  expect settle_all([long], start, 0.1) == applied(start, :process(0.06))
}

test "the process aims at the drawing, and at a grant only if its range or safety stops it" {
  long = with_answer(measured(1, :outer, 99.9, 100.1, [[100.16]]), [1], grant(99.9, 100.13))
  expect ways_to_settle([long], untouched, long, 0.1)[0] == :open(:process(0.08))
  expect left_to_grants(:process(0.08), untouched, long).is_empty()
  expect ways_to_settle([long], untouched, long, 0.05)[0] == :open(:process(0.04))
  expect left_to_grants(:process(0.04), untouched, long) == [1]

  low = with_answer(measured(2, :outer, 99.9, 100.1, [[99.93]]), [1], grant(99, 101))
  expect ways_to_settle([long, low], untouched, long, 0.1)[0] == :open(:process(0.03))
}

test "the process doesn't settle one cavity by carrying another out of its grant" {
  long = measured(1, :outer, 99.99, 100.01, [[100.09], [100.05]])
  granted = with_answer(long, [2], grant(99.99, 100.05))
  expect ways_to_settle([granted], untouched, granted, 0.1).has(:closed(:beyond_process))
}
