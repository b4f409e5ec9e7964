// Readings that can't be trusted. No plastic is a tenth away from its steel, or far from either of
// the drawing's limits, so when a sample is, one of the two figures was mistyped.
import ./dimension { Dimension, Sample, distinct_cavities }
import ./fix { Fix, Hold, Obstacle, applied }
import ./forecast { Forecast, finished_steel }
import ./plan { Plan }
import ./units { Length }

// The sample is under 90% or over 110% of its cavity's steel size.
spec fn belies_steel(dimension: Dimension, sample: Sample) -> Bool {
  steel = dimension.steel_sizes.get(sample.cavity) else return false
  not (90 * steel.units <= 100 * sample.size.units <= 110 * steel.units)
}

// The limit is over 500 microns from the sample, and is under 90% or over 110% of it.
spec fn belies_limit(limit: Length, sample: Sample) -> Bool {
  size = sample.size.units
  not (size - 500 <= limit.units <= size + 500 or 90 * size <= 100 * limit.units <= 110 * size)
}

spec fn is_suspect(dimension: Dimension, sample: Sample) -> Bool {
  belies_steel(dimension, sample)
    or belies_limit(dimension.limits.lower, sample)
    or belies_limit(dimension.limits.upper, sample)
}

// The mold maker's rule: some sample there is too far from its steel size, or from either limit.
pub spec fn is_doubtful(dimension: Dimension, cavity: Int) -> Bool {
  any it in dimension.samples { it.cavity == cavity and is_suspect(dimension, it) }
}

// Each depth that reaches a dimension where it's doubtful, directly or through a link, is
// unchanged.
pub spec fn keeps_doubtful_work(dimensions: [Dimension], before: Plan, after: Plan) -> Bool {
  every it in dimensions {
    every cavity: Int {
      every id: Int {
        if is_doubtful(it, cavity) and (id == it.id or it.follows(id)) {
          after.removal(id, cavity) == before.removal(id, cavity)
        }
      }
    }
  }
}

// Where a dimension is doubtful, a request for it is neither added nor withdrawn.
pub spec fn keeps_doubtful_requests(dimensions: [Dimension], before: Plan, after: Plan) -> Bool {
  every it in dimensions {
    every cavity: Int {
      if is_doubtful(it, cavity) {
        after.has_request(it.id, cavity) == before.has_request(it.id, cavity)
      }
    }
  }
}

// Whether a fix stays clear of every doubt, which doesn't depend on the plan that it's added to.
pub spec fn avoids_doubts(dimensions: [Dimension], fix: Fix) -> Bool {
  every it in dimensions {
    match fix {
      :steel(work) => not it.moves_with(work.source)
        or every cavity in work.cavities { not is_doubtful(it, cavity) }
      :process(_) => true
      :request(request) => request.id != it.id
        or every cavity in request.cavities { not is_doubtful(it, cavity) }
    }
  }
}

// A doubt holds back work on some steel that moves `target`, in this cavity.
spec fn is_held_back(dimensions: [Dimension], target: Dimension, cavity: Int) -> Bool {
  any steel in dimensions {
    steel.has_own_steel()
      and target.moves_with(steel.id)
      and any it in dimensions { it.moves_with(steel.id) and is_doubtful(it, cavity) }
  }
}

// A dimension waits in a cavity where it's held back and still out of limits.
pub spec fn is_waiting(
  dimensions: [Dimension],
  forecast: Forecast,
  target: Dimension,
  cavity: Int,
) -> Bool {
  is_held_back(dimensions, target, cavity)
    and any it in target.samples { it.cavity == cavity and not forecast.passes(target, it) }
}

// Wherever a dimension is waiting after the change, it has a request just if it had one before.
pub spec fn keeps_waiting_requests(
  dimensions: [Dimension],
  before: Forecast,
  after: Forecast,
) -> Bool {
  every it in dimensions {
    every cavity: Int {
      if is_waiting(dimensions, after, it, cavity) {
        after.plan.has_request(it.id, cavity) == before.plan.has_request(it.id, cavity)
      }
    }
  }
}

pub proof fn avoiding_doubts_keeps_them(dimensions: [Dimension], before: Forecast, fix: Fix) {
  claim if avoids_doubts(dimensions, fix) {
    keeps_doubtful_work(dimensions, before.plan, applied(before, fix).plan)
      and keeps_doubtful_requests(dimensions, before.plan, applied(before, fix).plan)
  }
}

// So the toolroom is given no new size to finish a doubtful dimension's steel to.
pub proof fn doubtful_steel_stays_put(
  dimensions: [Dimension],
  before: Plan,
  after: Plan,
  dimension: Dimension,
  cavity: Int,
) {
  require keeps_doubtful_work(dimensions, before, after)
  require dimensions.has(dimension) and is_doubtful(dimension, cavity)
  claim finished_steel(after, dimension, cavity) == finished_steel(before, dimension, cavity)
}

fn is_far_from_steel(dimension: Dimension, sample: Sample) -> Bool {
  steel = dimension.steel_sizes.get(sample.cavity) else return false
  (sample.size - steel).abs() * 10 > steel
}

fn is_far_from_limit(limit: Length, sample: Sample) -> Bool {
  distance = (sample.size - limit).abs()
  distance > 0.5 and distance * 10 > sample.size
}

fn is_far(dimension: Dimension, sample: Sample) -> Bool {
  is_far_from_steel(dimension, sample)
    or is_far_from_limit(dimension.limits.lower, sample)
    or is_far_from_limit(dimension.limits.upper, sample)
}

// Each sample is judged by itself, since an average can hide one bad shot.
pub fn doubtful_cavities(dimension: Dimension) -> List<Int> {
  claim every cavity: Int { result.has(cavity) == is_doubtful(dimension, cavity) }

  distinct_cavities(dimension.samples.filter(sample => is_far(dimension, sample)))
}

// The samples to check in one cavity. Its steel size and each limit are given only if one of those
// samples is too far from them.
pub data Doubt {
  id: Int,
  name: Text,
  cavity: Int,
  steel: Length?,
  lower: Length?,
  upper: Length?,
  samples: List<Sample>,
}

spec fn has_the_readings(line: Doubt, dimension: Dimension) -> Bool {
  (lower, upper) = (dimension.limits.lower, dimension.limits.upper)
  has_steel = any it in line.samples { belies_steel(dimension, it) }
  has_lower = any it in line.samples { belies_limit(lower, it) }
  has_upper = any it in line.samples { belies_limit(upper, it) }
  line.steel == (if has_steel { dimension.steel_sizes.get(line.cavity) } else { none })
    and line.lower == (if has_lower { some(lower) } else { none })
    and line.upper == (if has_upper { some(upper) } else { none })
    and every it: Sample {
      line.samples.has(it)
        == (dimension.samples.has(it) and it.cavity == line.cavity and is_suspect(dimension, it))
    }
}

fn doubt_in(dimension: Dimension, cavity: Int) -> Doubt {
  claim has_the_readings(result, dimension)

  samples = dimension.samples_in(cavity).filter(sample => is_far(dimension, sample))
  has_steel = samples.any(sample => is_far_from_steel(dimension, sample))
  Doubt {
    id: dimension.id,
    name: dimension.name,
    cavity,
    steel: if has_steel { dimension.steel_sizes.get(cavity) } else { none },
    lower: limit_to_check(dimension.limits.lower, samples),
    upper: limit_to_check(dimension.limits.upper, samples),
    samples,
  }
}

fn limit_to_check(limit: Length, samples: [Sample]) -> Length? {
  if samples.any(sample => is_far_from_limit(limit, sample)) { limit } else { none }
}

// What the page warns of. It isn't given the plan, so no plan can take a line off it.
pub fn doubts(dimensions: [Dimension]) -> List<Doubt> {
  claim every it in dimensions {
    every cavity: Int {
      if is_doubtful(it, cavity) {
        any line in result {
          line.id == it.id and line.name == it.name and line.cavity == cavity
        }
      }
    }
  }

  claim every line in result {
    any it in dimensions {
      it.id == line.id and is_doubtful(it, line.cavity) and has_the_readings(line, it)
    }
  }

  dimensions.flat_map(doubts_about)
}

pub fn doubts_about(dimension: Dimension) -> List<Doubt> {
  doubtful_cavities(dimension).map(cavity => doubt_in(dimension, cavity))
}

// The doubts that stand in the way of work on the steel of `source`, in any of `cavities`.
pub fn holds_on(dimensions: [Dimension], source: Int, cavities: [Int]) -> List<Hold> {
  claim result.is_empty() == every it in dimensions {
    not it.moves_with(source) or every cavity in cavities { not is_doubtful(it, cavity) }
  }

  var holds = List<Hold>()
  for it in dimensions {
    if not it.moves_with(source) { continue }
    doubtful = doubtful_cavities(it).filter(cavity => cavities.has(cavity))
    if not doubtful.is_empty() {
      holds.push(Hold { source, name: it.name, cavities: doubtful })
    }
  }

  holds
}

// The doubt that a fix would rest on. A change of process is let through, since it can be undone.
pub fn obstacle_to(dimensions: [Dimension], fix: Fix) -> Obstacle? {
  claim if result is none { avoids_doubts(dimensions, fix) }

  match fix {
    :steel(work) => :doubtful_steel(try holds_on(dimensions, work.source, work.cavities).first())
    :process(_) => none
    :request(request) => {
      for it in dimensions {
        if it.id != request.id { continue }
        doubtful = doubtful_cavities(it).filter(cavity => request.cavities.has(cavity))
        if not doubtful.is_empty() { return :doubtful_limits(doubtful) }
      }

      none
    }
  }
}

fn held_back_cavities(dimensions: [Dimension], target: Dimension) -> List<Int> {
  claim every cavity: Int {
    result.has(cavity) == is_held_back(dimensions, target, cavity)
  }

  sources = dimensions.filter(it => it.has_own_steel() and target.moves_with(it.id))
  var held = List<Int>()
  for at, it in dimensions {
    invariant every cavity: Int {
      held.has(cavity) == any other in dimensions[..at] {
        sources.any(steel => other.moves_with(steel.id)) and is_doubtful(other, cavity)
      }
    }

    if sources.any(steel => it.moves_with(steel.id)) { held.append(doubtful_cavities(it)) }
  }

  held
}

pub fn waiting_cavities(
  dimensions: [Dimension],
  forecast: Forecast,
  target: Dimension,
) -> List<Int> {
  claim every cavity: Int {
    result.has(cavity) == is_waiting(dimensions, forecast, target, cavity)
  }

  held = held_back_cavities(dimensions, target)
  distinct_cavities(
    target.samples.filter(it => held.has(it.cavity) and not forecast.passes(target, it))
  )
}

// A request in a waiting cavity is offered but not suggested, since the work that's held back may
// make it needless.
pub fn is_premature(dimensions: [Dimension], forecast: Forecast, fix: Fix) -> Bool {
  claim result
    == (fix is :request(request) and any it in dimensions {
      it.id == request.id
        and any cavity in request.cavities { is_waiting(dimensions, forecast, it, cavity) }
    })

  :request(request) = fix else return false
  dimensions.any(it => {
    it.id == request.id
      and waiting_cavities(dimensions, forecast, it).any(cavity => request.cavities.has(cavity))
  })
}
