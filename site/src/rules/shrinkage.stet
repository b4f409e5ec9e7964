// Estimates how much the plastic shrank, from the steel and the parts that came off it.
import ./dimension { Dimension }
import ./doubt { is_doubtful }
import ./forecast { Shrinkage }
import ./units { Mm, Percent, divide_rounded, whole }

// A cavity's steel size, and the average of its parts.
data Pair { cavity: Int, steel: Mm, part: Mm }

fn pairs(dimension: Dimension) -> List<Pair> {
  dimension.measured_cavities().filter_map(cavity => {
    steel = try dimension.steel_sizes.get(cavity)
    Pair { cavity, steel, part: try dimension.average_in(cavity) }
  })
}

// No plastic is a tenth away from its steel, so such a pair has a slip of the keys in it.
fn Pair.is_believable(self) -> Bool { (@steel - @part).abs() * 10 <= @steel }

// Sizes are added before they're divided. A micron of error is a large share of a small dimension,
// and this lets the long ones count for more.
fn pooled(all: [Pair]) -> Percent? {
  believable = all.filter(pair => pair.is_believable())
  if believable.is_empty() { return none }
  steel = believable.sum(pair => pair.steel.units)
  part = believable.sum(pair => pair.part.units)
  Percent.units(divide_rounded((steel - part) * whole, steel))
}

pub fn of_dimension(dimension: Dimension) -> Percent? { pooled(pairs(dimension)) }

// It's none if there's nothing to go by, or if the parts came out larger than their steel.
pub fn of_part(dimensions: [Dimension]) -> Shrinkage? {
  Shrinkage.of(try pooled(dimensions.flat_map(pairs)))
}

// The cavities that were left out of the estimates, and whose numbers need a second look.
pub fn doubtful_cavities(dimension: Dimension) -> List<Int> {
  claim every cavity: Int { result.has(cavity) == is_doubtful(dimension, cavity) }

  pairs(dimension).filter(pair => not pair.is_believable()).map(pair => pair.cavity)
}
