import ./fixtures { measured, with_steel }

test "a long dimension counts for more than a short one" {
  long = with_steel(measured(1, :outer, 89, 90, [[89.54, 89.56]]), [90])
  short = with_steel(measured(2, :hole, 9, 10, [[9.85]]), [10])
  expect of_dimension(long) == some(0.5) and of_dimension(short) == some(1.5)
  expect of_part([long, short]) == some(0.6)
}

test "a misplaced decimal point is pointed out, and left out of the estimate" {
  length = with_steel(measured(1, :outer, 99, 100, [[99.5], [99.5], [99.5]]), [100, 10, 100])
  expect of_part([length]) == some(0.5)
  expect doubtful_cavities(length) == [2]
}

test "there's no estimate without steel, without parts, or from parts larger than their steel" {
  expect of_part([]) is none
  expect of_part([measured(1, :outer, 9, 11, [[10]])]) is none
  expect of_part([with_steel(measured(1, :outer, 9, 11, [[]]), [10])]) is none
  expect of_part([with_steel(measured(1, :outer, 9, 11, [[10.1]]), [10])]) is none
}
