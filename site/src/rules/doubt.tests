import ./fixtures { measured, with_steel }

test "exactly a tenth from the steel isn't doubtful, on either side, and a micron more is" {
  small = measured(1, :outer, 17.9, 18.1, [[18], [17.999]])
  large = measured(1, :outer, 21.9, 22.1, [[22], [22.001]])
  for length in [small, large] {
    expect doubtful_cavities(with_steel(length, [20, 20])) == [2]
  }
}

test "exactly 0.500 or a tenth from either limit isn't doubtful, and a micron more is" {
  expect doubtful_cavities(measured(1, :outer, 1.9, 2.1, [[1.6], [1.599], [2.4], [2.401]]))
    == [2, 4]
  expect doubtful_cavities(measured(1, :hole, 18, 22, [[20], [19.999], [20.001]])) == [2, 3]
}

test "slips that cancel in the average are still doubtful" {
  expect doubtful_cavities(with_steel(measured(1, :hole, 19, 21, [[10, 30]]), [20])) == [1]
}

test "a cavity with no samples isn't doubtful, nor is a near miss with no steel size" {
  expect doubtful_cavities(with_steel(measured(1, :outer, 19, 21, [[], [21.1]]), [200])).is_empty()
}

test "a cavity with no steel size is still doubtful if a sample is far from the limits" {
  expect doubtful_cavities(measured(1, :outer, 19, 21, [[20], [20, 2]])) == [2]
}
