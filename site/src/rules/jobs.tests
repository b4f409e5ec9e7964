import ./fixtures { measured }

test "cavities with the same depth share a job, and welds come first" {
  dimensions = [measured(1, :outer, 9, 11, []), measured(2, :hole, 4, 6, [])]
  var plan = Plan {}
  plan.set_removal(1, [3, 1], 0.05)
  plan.set_removal(1, [2], 0.08)
  plan.set_removal(2, [4], -0.02)
  expect jobs_in(plan, dimensions, [1, 2, 3, 4]) == [
    Job { id: 2, removal: -0.02, cavities: [4] },
    Job { id: 1, removal: 0.05, cavities: [1, 3] },
    Job { id: 1, removal: 0.08, cavities: [2] },
  ]
  expect jobs_in(Plan {}, dimensions, [1, 2, 3, 4]).is_empty()
}
