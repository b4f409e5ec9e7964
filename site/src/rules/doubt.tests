import ./fixtures { measured, with_steel }

test "exactly a tenth from the steel isn't doubtful, on either side, and a micron more is" {
  length = measured(1, :outer, 19, 21, [[18], [17.999], [22], [22.001]])
  expect doubtful_cavities(with_steel(length, [20, 20, 20, 20])) == [2, 4]
}

test "slips that cancel in the average are still doubtful" {
  expect doubtful_cavities(with_steel(measured(1, :hole, 19, 21, [[10, 30]]), [20])) == [1]
}

test "a cavity with no steel size, or with no samples, isn't doubtful" {
  expect doubtful_cavities(with_steel(measured(1, :outer, 19, 21, [[], [2]]), [200])).is_empty()
}
