// Splits a dimension's error into what all its cavities share and what each has by itself.
import ./dimension { Dimension, Limits }
import ./doubt { is_doubtful }
import ./units { Mm }

pub data CavityError {
  key cavity: Int,
  average: Mm,
  // How far the average is from the typical cavity's.
  local: Mm,
  // From its smallest shot to its largest.
  scatter: Mm,
  // How far its steel is from the typical cavity's, if enough of it was measured to say.
  steel_offset: Mm?,
}

// `common` is how far the typical cavity is from the middle of the limits.
pub data Diagnosis { limits: Limits, common: Mm, cavities: List<CavityError> }

spec fn is_sound(dimension: Dimension, cavity: Int) -> Bool {
  dimension.is_measured_in(cavity) and not is_doubtful(dimension, cavity)
}

// The typical cavity is the median. A mean would spread one bad cavity's error over the good ones.
pub fn diagnose(dimension: Dimension) -> Diagnosis? {
  claim if result is some(found) {
    every it in found.cavities {
      dimension.limits.middle() + found.common + it.local == it.average
    }
  }

  claim (result is none) == every it in dimension.samples { is_doubtful(dimension, it.cavity) }
  claim if result is some(found) {
    every cavity: Int {
      found.cavities.any(it => it.cavity == cavity) == is_sound(dimension, cavity)
    }
  }

  numbers = dimension.measured_cavities()
  typical = try units.median(numbers.filter_map(cavity => dimension.average_in(cavity)))
  var cavities = List<CavityError>()
  for cavity in numbers {
    average = dimension.average_in(cavity) else panic("a measured cavity has an average")
    cavities.push(CavityError {
      cavity,
      average,
      local: average - typical,
      scatter: scatter(dimension, cavity),
      steel_offset: steel_offset(dimension, cavity),
    })
  }

  Diagnosis { limits: dimension.limits, common: typical - dimension.limits.middle(), cavities }
}

pub fn scatter(dimension: Dimension, cavity: Int) -> Mm {
  sizes = dimension.samples_in(cavity).map(sample => Mm(sample.size))
  (sizes.max() else 0) - (sizes.min() else 0)
}

fn steel_offset(dimension: Dimension, cavity: Int) -> Mm? {
  if dimension.steel_sizes.size < 2 { return none }
  typical = try units.median(dimension.steel_sizes.values().map(size => Mm(size)))
  (try dimension.steel_sizes.get(cavity)) - typical
}

// An error is worth naming once it takes up more than half the room on its side of the middle.
fn Diagnosis.matters(self, error: Mm) -> Bool { error.abs() * 4 > @limits.width() }

pub fn Diagnosis.has_common_error(self) -> Bool { @matters(@common) }

pub fn Diagnosis.odd_cavities(self) -> List<CavityError> {
  @cavities.filter(it => @matters(it.local))
}

// No steel size would fit all the shots of such a cavity within the limits.
pub fn Diagnosis.unstable_cavities(self) -> List<CavityError> {
  @cavities.filter(it => it.scatter > @limits.width())
}

// Whether the cavity's steel is off in the same direction as its parts, by at least half as much.
// If it isn't, the cause is more likely its gate, its venting or its cooling.
pub fn CavityError.is_explained_by_steel(self) -> Bool? {
  offset = try @steel_offset
  if @local > 0 { offset * 2 >= @local } else { offset * 2 <= @local }
}
