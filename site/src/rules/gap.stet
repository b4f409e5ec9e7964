// A cavity's gap is its steel size less its average. The cavities of a dimension shrink much alike,
// so a gap that stands apart may be a slip that's too small to make it doubtful. Poor cooling can
// cause one too, so it's only warned of, and no other rule uses it.
import ./dimension { Dimension }
import ./shrinkage { believable_cavities, believable_in, is_believable, pair_in, part_in, steel_in }
import ./units { Mm }

spec fn gap_of(dimension: Dimension, cavity: Int) -> Int {
  steel_in(dimension, cavity) - part_in(dimension, cavity)
}

fn gap_in(dimension: Dimension, cavity: Int) -> Mm {
  claim result.units == gap_of(dimension, cavity)

  pair = pair_in(dimension, cavity)
  pair.steel - pair.part
}

fn all_gaps(dimension: Dimension) -> List<Mm> {
  claim result.size == believable_in(dimension).size
  claim every at, gap in result { gap.units == gap_of(dimension, believable_in(dimension)[at]) }

  believable_cavities(dimension).map(cavity => gap_in(dimension, cavity))
}

// The mold maker's rule: the gap is over 100 microns from the median of the believable cavities.
spec fn is_odd(dimension: Dimension, cavity: Int) -> Bool {
  median = units.median(all_gaps(dimension)) else return false
  is_believable(dimension, cavity) and not (-100 <= gap_of(dimension, cavity) - median.units <= 100)
}

pub data OddGap { id: Int, name: Text, cavity: Int, gap: Mm, median: Mm }

spec fn describes(line: OddGap, dimension: Dimension) -> Bool {
  line.id == dimension.id
    and line.name == dimension.name
    and line.gap.units == gap_of(dimension, line.cavity)
    and some(line.median) == units.median(all_gaps(dimension))
}

fn odd_gaps_in(dimension: Dimension) -> List<OddGap> {
  claim every line in result {
    describes(line, dimension) and is_odd(dimension, line.cavity)
  }

  claim every cavity: Int {
    if is_odd(dimension, cavity) {
      any line in result { line.cavity == cavity }
    }
  }

  median = units.median(all_gaps(dimension)) else return []
  odd = believable_cavities(dimension).filter(it => (gap_in(dimension, it) - median).abs() > 0.1)
  prove every cavity: Int {
    if is_odd(dimension, cavity) { odd.has(cavity) }
  }

  odd.sorted().map(cavity => {
    OddGap {
      id: dimension.id,
      name: dimension.name,
      cavity,
      gap: gap_in(dimension, cavity),
      median,
    }
  })
}

// What the page warns of. It isn't given the plan, so no plan can take a line off it.
pub fn odd_gaps(dimensions: [Dimension]) -> List<OddGap> {
  claim every it in dimensions {
    every cavity: Int {
      if is_odd(it, cavity) {
        any line in result { line.cavity == cavity and describes(line, it) }
      }
    }
  }

  claim every line in result {
    any it in dimensions { describes(line, it) and is_odd(it, line.cavity) }
  }

  dimensions.flat_map(odd_gaps_in)
}
