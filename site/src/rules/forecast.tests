import ./fixtures { measured, with_steel }

fn sizes(forecast: Forecast, dimension: Dimension) -> List<Mm> {
  dimension.samples.map(sample => forecast.size(dimension, sample))
}

test "a cut enlarges an outer dimension and shrinks a hole, less the shrinkage, in its cavity" {
  var forecast = Forecast { shrinkage: 2 }
  forecast.plan.set_removal(1, [2], 0.1)
  expect sizes(forecast, measured(1, :outer, 9, 11, [[10], [10, 10.02]])) == [10, 10.098, 10.118]
  expect sizes(forecast, measured(1, :hole, 9, 11, [[10], [10, 10.02]])) == [10, 9.902, 9.922]
}

test "a cut finishes an outer dimension's steel larger and a hole's smaller, and a weld doesn't" {
  var plan = Plan {}
  plan.set_removal(1, [1], 0.1)
  plan.set_removal(1, [2], -0.03)
  outer = with_steel(measured(1, :outer, 9, 11, []), [10, 10, 10])
  expect [1, 2, 3].filter_map(it => finished_steel(plan, outer, it)) == [10.1, 9.97, 10]
  hole = Dimension { ..outer, kind: :hole }
  expect [1, 2, 3].filter_map(it => finished_steel(plan, hole, it)) == [9.9, 10.03, 10]
}

test "a wall takes its share of the work on each of its faces" {
  links = [Link { source: 1, share: 50 }, Link { source: 2, share: 50 }]
  var wall = Dimension { ..measured(3, :outer, 1.95, 2.05, [[2]]), links }
  wall.steel_sizes[1] = 2.01
  var forecast = Forecast { shrinkage: 0 }
  forecast.plan.set_removal(1, [1], 0.12)
  expect sizes(forecast, wall) == [2.06] and forecast.misses(wall).size == 1

  forecast.plan.set_removal(2, [1], -0.04)
  expect sizes(forecast, wall) == [2.04] and forecast.misses(wall).is_empty()
  expect finished_steel(forecast.plan, wall, 1) == some(2.05)
  expect finished_steel(forecast.plan, wall, 2) is none
}

test "less shrinkage enlarges holes and outer dimensions alike, in proportion to their size" {
  forecast = Forecast { shrinkage: 0.5, plan: Plan { process: -0.1 } }
  expect sizes(forecast, measured(1, :outer, 99, 101, [[100], [99.9]])) == [100.1, 100]
  expect sizes(forecast, measured(2, :hole, 9, 11, [[10]])) == [10.01]
}

test "a far upper limit doesn't make the process fix a boss that it barely moves" {
  forecast = Forecast { shrinkage: 0.62, plan: Plan { process: -0.07 } }
  boss = measured(1, :outer, 5, 50.8, [[4.991]])
  expect sizes(forecast, boss) == [4.994] and forecast.misses(boss).size == 1
}
