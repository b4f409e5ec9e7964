// A run of sizes or depths that the page has worked out.
import ./units { Mm }

// It takes in both its ends. Unlike the Limits that someone has entered, it can reach below zero,
// and can be empty.
pub data Span { lower: Mm, upper: Mm }

pub fn Span.is_empty(self) -> Bool { @lower > @upper }

pub fn Span.has(self, size: Mm) -> Bool { @lower <= size <= @upper }

pub fn Span.overlap(self, other: Span) -> Span {
  Span { lower: max(@lower, other.lower), upper: min(@upper, other.upper) }
}

test "spans that only touch overlap in one size, and those that don't in none" {
  left = Span { lower: -1, upper: 1 }
  touching = left.overlap(Span { lower: 1, upper: 2 })
  expect touching == Span { lower: 1, upper: 1 } and touching.has(1) and not touching.is_empty()
  expect left.overlap(Span { lower: 1.001, upper: 2 }).is_empty()
}
