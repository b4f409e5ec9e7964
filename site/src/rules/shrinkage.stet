// Estimates how much the plastic shrank, from the steel and the parts that came off it.
import ./dimension { Dimension }
import ./doubt { doubtful_cavities, is_doubtful }
import ./forecast { Shrinkage }
import ./units { Mm, Percent, divide_rounded, quotient, whole }

// Its steel and its parts were both measured, and there's no doubt about them.
pub spec fn is_believable(dimension: Dimension, cavity: Int) -> Bool {
  dimension.steel_sizes.has(cavity)
    and dimension.is_measured_in(cavity)
    and not is_doubtful(dimension, cavity)
}

pub spec fn believable_in(dimension: Dimension) -> [Int] {
  dimension.steel_sizes.keys().filter(cavity => is_believable(dimension, cavity))
}

pub spec fn steel_in(dimension: Dimension, cavity: Int) -> Int {
  dimension.steel_sizes.get(cavity)?.units else 0
}

pub spec fn part_in(dimension: Dimension, cavity: Int) -> Int {
  shots = dimension.samples.filter(it => it.cavity == cavity)
  quotient(shots.sum(it => it.size.units), shots.size)
}

spec fn all_steel(dimension: Dimension) -> Int {
  believable_in(dimension).sum(cavity => steel_in(dimension, cavity))
}

spec fn all_parts(dimension: Dimension) -> Int {
  believable_in(dimension).sum(cavity => part_in(dimension, cavity))
}

// (steel − part) ÷ steel over the believable cavities, in hundredths of a percent.
pub spec fn estimate(dimensions: [Dimension]) -> Int? {
  steel = dimensions.sum(all_steel)
  if steel == 0 { return none }
  quotient(10_000 * (steel - dimensions.sum(all_parts)), steel)
}

// A cavity's steel size, and the average of its parts.
pub data Pair { steel: Mm, part: Mm }

pub fn pair_in(dimension: Dimension, cavity: Int) -> Pair {
  claim result.steel.units == steel_in(dimension, cavity) and result.steel > 0
  claim result.part.units == part_in(dimension, cavity)

  steel = dimension.steel_sizes.get(cavity) else panic("a believable cavity has a steel size")
  part = dimension.average_in(cavity) else panic("a believable cavity has an average")
  Pair { steel, part }
}

// A doubtful cavity is left out whole, since the slip may be in its steel size.
pub fn believable_cavities(dimension: Dimension) -> List<Int> {
  claim identical(result, believable_in(dimension))
  claim every cavity: Int { result.has(cavity) == is_believable(dimension, cavity) }

  doubtful = doubtful_cavities(dimension)
  dimension.steel_sizes.keys()
    .filter(cavity => dimension.is_measured_in(cavity) and not doubtful.has(cavity))
}

fn pairs(dimension: Dimension) -> List<Pair> {
  claim result.sum(pair => pair.steel.units) == all_steel(dimension)
  claim result.sum(pair => pair.part.units) == all_parts(dimension)
  claim every pair in result { pair.steel > 0 }

  believable_cavities(dimension).map(cavity => pair_in(dimension, cavity))
}

// Sizes are added before they're divided. A micron of error is a large share of a small dimension,
// and this lets the long ones count for more.
fn pooled(dimensions: [Dimension]) -> Percent? {
  claim result?.units == estimate(dimensions)

  var believable = List<Pair>()
  for at, dimension in dimensions {
    invariant believable.sum(pair => pair.steel.units) == dimensions[..at].sum(all_steel)
    invariant believable.sum(pair => pair.part.units) == dimensions[..at].sum(all_parts)
    invariant every pair in believable { pair.steel > 0 }

    believable.append(pairs(dimension))
  }

  if believable.is_empty() { return none }
  steel = believable.sum(pair => pair.steel.units)
  part = believable.sum(pair => pair.part.units)
  Percent.units(divide_rounded((steel - part) * whole, steel))
}

pub fn of_dimension(dimension: Dimension) -> Percent? {
  claim result?.units == estimate([dimension])

  pooled([dimension])
}

// It's none if there's nothing to go by, or if the parts came out larger than their steel.
pub fn of_part(dimensions: [Dimension]) -> Shrinkage? {
  claim match estimate(dimensions) {
    some(share) if 0 <= share <= 1000 => result?.units == some(share)
    else => result is none
  }

  Shrinkage.of(try pooled(dimensions))
}

// The two have the same limits. They may differ in any cavity that's doubtful or unmeasured in
// both, and in no other.
pub spec fn differ_only_where_doubtful(one: Dimension, other: Dimension) -> Bool {
  one.limits == other.limits and every cavity: Int {
    if is_believable(one, cavity) or is_believable(other, cavity) {
      one.steel_sizes.get(cavity) == other.steel_sizes.get(cavity)
        and one.samples.filter(it => it.cavity == cavity)
          == other.samples.filter(it => it.cavity == cavity)
    }
  }
}

proof fn each_cavity_comes_once(dimension: Dimension) {
  spec in_order = believable_in(dimension).sorted()
  claim in_order.strictly_sorted((a, b) => a < b)
  claim every cavity: Int { in_order.has(cavity) == is_believable(dimension, cavity) }
}

proof fn totals_agree(one: Dimension, other: Dimension) {
  require differ_only_where_doubtful(one, other)
  claim all_steel(one) == all_steel(other) and all_parts(one) == all_parts(other)

  prove every cavity: Int { is_believable(one, cavity) == is_believable(other, cavity) }

  // The two maps may hold their cavities in different orders.
  each_cavity_comes_once(one)
  each_cavity_comes_once(other)
  same_members_sorted(believable_in(one).sorted(), believable_in(other).sorted(), (a, b) => a < b)
  prove is_permutation(believable_in(one), believable_in(other))
  sum_same(believable_in(one), cavity => steel_in(one, cavity), cavity => steel_in(other, cavity))
  sum_same(believable_in(one), cavity => part_in(one, cavity), cavity => part_in(other, cavity))
}

// Whatever is typed in a doubtful cavity, the shrinkage is what it would be if that were blank.
pub proof fn doubtful_readings_have_no_say(one: [Dimension], other: [Dimension]) {
  require one.size == other.size
  require every at in 0..one.size { differ_only_where_doubtful(one[at], other[at]) }
  claim estimate(one) == estimate(other)
  claim if of_part(one) returns this and of_part(other) returns that { this == that }

  prove every at in 0..one.size {
    all_steel(one[at]) == all_steel(other[at]) and all_parts(one[at]) == all_parts(other[at])
  } by {
    totals_agree(one[at], other[at])
  }
}
