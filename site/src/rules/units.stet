// Sizes are exact decimals, so a sample that sits on a limit is never failed by a rounding error.

// Millimeters, to the micron.
pub type Mm = Decimal(3)

// A size on a drawing, a part or a piece of steel.
pub type Length = Mm where 0 < it <= 10_000, "must be above 0, and at most 10,000 mm"

// Millimeters, as a measuring machine or a conversion from inches gives them.
pub type FineMm = Decimal(6)

// A shot as it was entered. Whichever way it's rounded to the micron, it's a Length.
pub type FineLength = FineMm where 0.001 <= it <= 10_000

pub fn fine(size: Length) -> FineLength { FineMm.units(1000 * size.units) }

// To the nearest micron, with exactly half going up. It's none if that isn't a length.
pub fn nearest_length(exact: FineMm) -> Length? {
  claim match result {
    some(size) => -500 <= exact.units - 1000 * size.units < 500
    none => exact < 0.0005 or exact >= 10_000.0005
  }

  Length.of(try Mm.from_decimal(exact, :half_up))
}

pub type Percent = Decimal(2)

// 100%, in a Percent's units.
pub const whole = 10_000

// Whether `rounded` is within a half of `amount` ÷ `divisor`.
pub spec fn is_nearest(rounded: Int, amount: Int, divisor: Int) -> Bool {
  -divisor <= 2 * (rounded * divisor - amount) <= divisor
}

// `amount` ÷ `divisor`, with a half taken away from zero.
pub spec fn quotient(amount: Int, divisor: Int) -> Int {
  if divisor <= 0 { return 0 }
  size = amount.abs() / divisor + if 2 * (amount.abs() % divisor) >= divisor { 1 } else { 0 }
  if amount < 0 { -size } else { size }
}

// Divides to the nearest whole number. A half goes away from zero, so that a cut and a weld of the
// same depth move a part equally far.
pub fn divide_rounded(amount: Int, divisor: Int) -> Int {
  require divisor > 0
  claim is_nearest(result, amount, divisor)
  claim result == quotient(amount, divisor)

  if amount >= 0 {
    (2 * amount + divisor) / (2 * divisor)
  } else {
    -((divisor - 2 * amount) / (2 * divisor))
  }
}

pub fn mean(sizes: [Mm]) -> Mm? {
  claim (result is none) == sizes.is_empty()
  claim if result is some(average) {
    is_nearest(average.units, sizes.sum(size => size.units), sizes.size)
  }

  claim if result is some(average) {
    average.units == quotient(sizes.sum(size => size.units), sizes.size)
  }

  if sizes.is_empty() { return none }
  Mm.units(divide_rounded(sizes.sum(size => size.units), sizes.size))
}

// Whether `size` would be at position `at`, counted from 0, if the sizes were put in order.
spec fn comes_at(size: Mm, at: Int, sizes: [Mm]) -> Bool {
  sizes.count(it => it < size) <= at < sizes.count(it => it <= size)
}

proof fn sorting_ranks(in_order: [Mm], at: Int) {
  require in_order.sorted((a, b) => a < b) and 0 <= at < in_order.size
  claim comes_at(in_order[at], at, in_order)
}

// The middle size, or halfway between the middle two.
pub fn median(sizes: [Mm]) -> Mm? {
  claim (result is none) == sizes.is_empty()
  claim if result is some(middle) {
    any low in sizes {
      any high in sizes {
        comes_at(low, (sizes.size - 1) / 2, sizes)
          and comes_at(high, sizes.size / 2, sizes)
          and middle.units == quotient(low.units + high.units, 2)
      }
    }
  }

  if sizes.is_empty() { return none }
  in_order = sizes.sorted()
  proof sorting_ranks(in_order, (sizes.size - 1) / 2)
  proof sorting_ranks(in_order, sizes.size / 2)
  prove comes_at(in_order[(sizes.size - 1) / 2], (sizes.size - 1) / 2, sizes)
  mean([in_order[(sizes.size - 1) / 2], in_order[sizes.size / 2]])
}

expect divide_rounded(5, 2) == 3 and divide_rounded(-5, 2) == -3 and divide_rounded(-4, 3) == -1
expect mean([1.000, 1.001, 1.004]) == some(1.002) and mean([]) is none
expect median([9, 1, 2]) == some(2) and median([9, 1, 2, 3]) == some(2.5) and median([]) is none
