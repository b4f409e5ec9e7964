import ./rules/review
import ./rules/suggested_plan

test "the example's suggested plan uses all four kinds of fix, and leaves nothing unsettled" {
  trial = sensor_cover()
  settled = suggested_plan.settle_all(trial.dimensions, trial.forecast(), trial.setup.process_range)
  expect settled.plan.process == -0.07
  expect settled.plan.removal(1, 1) == 0.08 and settled.plan.removal(8, 2) == 0.035
  expect settled.plan.removal(7, 3) == -0.065 and settled.plan.removals.size == 6
  expect settled.plan.requests == Set.of([(5, 1), (5, 2), (5, 3), (5, 4)])
  expect review.failures(trial.dimensions, settled).all(line => not line.outcome.needs_attention())
}
