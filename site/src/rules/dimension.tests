import ./fixtures { measured }

test "a size on a limit passes, and one a micron past it misses" {
  limits = Limits { lower: 9.95, upper: 10.05 }
  expect limits.accepts(9.95) and limits.accepts(10.05)
  expect limits.miss(9.949) == -0.001 and limits.miss(10.051) == 0.001
  expect limits.middle() == 10 and limits.width() == 0.1
}

test "samples that miss on both sides fail, though their average is perfect" {
  length = measured(1, :outer, 9.95, 10.05, [[9.9, 10, 10.1]])
  expect length.average_in(1) == some(10)
  expect length.failing_samples().map(sample => sample.shot) == [1, 3]
}

test "a cavity with no samples has no average" {
  length = measured(1, :outer, 9.95, 10.05, [[10], [], [10.01, 10.03]])
  expect length.measured_cavities() == [1, 3]
  expect length.average_in(2) is none and length.average_in(3) == some(10.02)
}
