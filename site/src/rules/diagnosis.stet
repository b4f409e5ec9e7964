// Splits a dimension's error into what all its cavities share and what each has by itself.
import ./dimension { Dimension, Limits }
import ./doubt { doubtful_cavities, is_doubtful }
import ./units { Length, Mm }

pub data CavityError {
  key cavity: Int,
  average: Mm,
  // How far the average is from the typical cavity's.
  local: Mm,
  // How far its steel is from the typical cavity's, if enough of it was measured to say.
  steel_offset: Mm?,
}

// `common` is how far the typical cavity is from the middle of the limits.
pub data Diagnosis { limits: Limits, common: Mm, cavities: List<CavityError> }

spec fn is_diagnosed(dimension: Dimension, cavity: Int) -> Bool {
  dimension.is_measured_in(cavity) and not is_doubtful(dimension, cavity)
}

fn cavities_to_diagnose(dimension: Dimension) -> List<Int> {
  claim every cavity: Int { result.has(cavity) == is_diagnosed(dimension, cavity) }

  doubtful = doubtful_cavities(dimension)
  dimension.measured_cavities().filter(cavity => not doubtful.has(cavity))
}

fn undoubted_steel(dimension: Dimension) -> Map<Int, Length> {
  doubtful = doubtful_cavities(dimension)
  var sizes = copy dimension.steel_sizes
  sizes.retain((cavity, _) => not doubtful.has(cavity))
  sizes
}

// The typical cavity is the median. A mean would spread one bad cavity's error over the good ones.
// A doubtful cavity counts as blank, so there's no diagnosis if every measured one is doubtful.
pub fn diagnose(dimension: Dimension) -> Diagnosis? {
  claim if result is some(found) {
    every it in found.cavities {
      dimension.limits.middle() + found.common + it.local == it.average
    }
  }

  claim (result is none) == every it in dimension.samples { is_doubtful(dimension, it.cavity) }
  claim if result is some(found) {
    every cavity: Int {
      found.cavities.any(it => it.cavity == cavity) == is_diagnosed(dimension, cavity)
    }
  }

  numbers = cavities_to_diagnose(dimension)
  if numbers.is_empty() { return none }
  typical = units.median(numbers.filter_map(cavity => dimension.average_in(cavity)))
    else panic("a measured cavity has an average")
  steel_sizes = undoubted_steel(dimension)
  var cavities = List<CavityError>()
  for at, cavity in numbers {
    invariant cavities.map(it => it.cavity) == numbers[..at]

    average = dimension.average_in(cavity) else panic("a measured cavity has an average")
    cavities.push(CavityError {
      cavity,
      average,
      local: average - typical,
      steel_offset: steel_offset(steel_sizes, cavity),
    })
  }

  Diagnosis { limits: dimension.limits, common: typical - dimension.limits.middle(), cavities }
}

// From a cavity's smallest shot to its largest.
pub fn scatter(dimension: Dimension, cavity: Int) -> Mm {
  sizes = dimension.samples_in(cavity).map(sample => Mm(sample.size))
  (sizes.max() else 0) - (sizes.min() else 0)
}

// No steel size would fit all the shots of such a cavity within the limits.
pub fn unstable_cavities(dimension: Dimension) -> List<Int> {
  dimension.measured_cavities().filter(it => scatter(dimension, it) > dimension.limits.width())
}

fn steel_offset(steel_sizes: Map<Int, Length>, cavity: Int) -> Mm? {
  if steel_sizes.size < 2 { return none }
  typical = try units.median(steel_sizes.values().map(size => Mm(size)))
  (try steel_sizes.get(cavity)) - typical
}

// An error is worth naming once it takes up more than half the room on its side of the middle.
fn Diagnosis.matters(self, error: Mm) -> Bool { error.abs() * 4 > @limits.width() }

pub fn Diagnosis.has_common_error(self) -> Bool { @matters(@common) }

// The cavities whose own error is worth naming.
pub fn Diagnosis.local_errors(self) -> List<CavityError> {
  @cavities.filter(it => @matters(it.local))
}

// Whether the cavity's steel is off in the same direction as its parts, by at least half as much.
// If it isn't, the cause is more likely its gate, its venting or its cooling.
pub fn CavityError.is_explained_by_steel(self) -> Bool? {
  offset = try @steel_offset
  if @local > 0 { offset * 2 >= @local } else { offset * 2 <= @local }
}
