// Estimates how much the plastic shrank, from the steel and the parts that came off it.
import ./dimension { Dimension }
import ./doubt { doubtful_cavities }
import ./forecast { Shrinkage }
import ./units { Mm, Percent, divide_rounded, whole }

// A cavity's steel size, and the average of its parts.
data Pair { steel: Mm, part: Mm }

// A doubtful cavity is left out whole, since the slip may be in its steel size.
fn pairs(dimension: Dimension) -> List<Pair> {
  doubtful = doubtful_cavities(dimension)
  dimension.measured_cavities().filter(cavity => not doubtful.has(cavity)).filter_map(cavity => {
    steel = try dimension.steel_sizes.get(cavity)
    Pair { steel, part: try dimension.average_in(cavity) }
  })
}

// Sizes are added before they're divided. A micron of error is a large share of a small dimension,
// and this lets the long ones count for more.
fn pooled(believable: [Pair]) -> Percent? {
  if believable.is_empty() { return none }
  steel = believable.sum(pair => pair.steel.units)
  part = believable.sum(pair => pair.part.units)
  Percent.units(divide_rounded((steel - part) * whole, steel))
}

pub fn of_dimension(dimension: Dimension) -> Percent? { pooled(pairs(dimension)) }

// It's none if there's nothing to go by, or if the parts came out larger than their steel.
pub fn of_part(dimensions: [Dimension]) -> Shrinkage? {
  Shrinkage.of(try pooled(dimensions.flat_map(pairs)))
}
