import ./fixtures { measured, with_steel }
import ./units { Length }

test "a long dimension counts for more than a short one" {
  long = with_steel(measured(1, :outer, 89, 90, [[89.54, 89.56]]), [90])
  short = with_steel(measured(2, :hole, 9, 10, [[9.85]]), [10])
  expect of_dimension(long) == some(0.5) and of_dimension(short) == some(1.5)
  expect of_part([long, short]) == some(0.6)
}

test "a misplaced decimal point is pointed out, and left out of the estimate" {
  length = with_steel(measured(1, :outer, 99, 100, [[99.5], [99.5], [99.5]]), [100, 10, 100])
  expect of_part([length]) == some(0.5)
  expect doubtful_cavities(length) == [2]
}

test "there's no estimate without steel, without parts, or from parts larger than their steel" {
  expect of_part([]) is none
  expect of_part([measured(1, :outer, 9, 11, [[10]])]) is none
  expect of_part([with_steel(measured(1, :outer, 9, 11, [[]]), [10])]) is none
  expect of_part([with_steel(measured(1, :outer, 9, 11, [[10.1]]), [10])]) is none
}

// In microns. With steel of 20 mm, a sound shot is from 18 to 22 mm.
type Sound = Int where 18_000 <= it <= 22_000
type Slip = Int where 1 <= it <= 200_000 and (it < 18_000 or it > 22_000)
type Shot = Int where 0 <= it < 10

test "a cavity with a slip in any one shot has no say in the estimates" (
  shots: [Sound; 10],
  slip: Slip,
  at: Shot,
) {
  var typed = shots.map(it => Length(Mm.units(it)))
  typed[at] = Mm.units(slip)
  length = with_steel(measured(1, :outer, 19, 21, [[19.9], typed]), [20, 20])
  expect of_dimension(length) == some(0.5) and of_part([length]) == some(0.5)
}
