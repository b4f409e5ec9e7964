// What the next trial's parts should measure, if a plan is carried out.
import ./dimension { Dimension, Limits, Link, Sample, distinct_cavities }
import ./plan { Plan, growth_from }
import ./span { Span }
import ./units { Mm, Percent, divide_rounded, is_nearest, whole }

pub type Shrinkage = Percent where 0 <= it <= 10, "must be from 0 to 10"

pub data Forecast { shrinkage: Shrinkage, plan: Plan = Plan {} }

// A dimension's own depth and its share of each linked one, in hundredths of a micron.
pub spec fn exact_removal(plan: Plan, dimension: Dimension, cavity: Int) -> Int {
  100 * plan.removal(dimension.id, cavity).units
    + dimension.links.sum(link => link.share * plan.removal(link.source, cavity).units)
}

// The steel that a dimension loses in one cavity, by its own correction and through its links.
pub fn total_removal(plan: Plan, dimension: Dimension, cavity: Int) -> Mm {
  claim is_nearest(result.units, exact_removal(plan, dimension, cavity), 100)

  own = 100 * plan.removal(dimension.id, cavity).units
  linked = dimension.links.sum(link => removal_through(plan, link, cavity))
  Mm.units(divide_rounded(own + linked, 100))
}

// In hundredths of a micron, so that a sum of them is rounded only once.
fn removal_through(plan: Plan, link: Link, cavity: Int) -> Int {
  link.share * plan.removal(link.source, cavity).units
}

// What the steel should measure when the toolroom has finished, if it was measured before.
pub fn finished_steel(plan: Plan, dimension: Dimension, cavity: Int) -> Mm? {
  claim (result is none) == not dimension.steel_sizes.has(cavity)
  claim if result is some(finished) and dimension.steel_sizes.get(cavity) is some(measured) {
    removed = exact_removal(plan, dimension, cavity)
    match dimension.kind {
      :outer => is_nearest(finished.units - measured.units, removed, 100)
      :hole => is_nearest(measured.units - finished.units, removed, 100)
    }
  }

  now = try dimension.steel_sizes.get(cavity)
  now + growth_from(dimension.kind, total_removal(plan, dimension, cavity))
}

// The plastic that fills a cut shrinks like the rest, so the part moves a little less than the
// steel.
fn Forecast.steel_shift(self, dimension: Dimension, cavity: Int) -> Mm {
  spec plastic = total_removal(@plan, dimension, cavity).units * (whole - @shrinkage.units)
  claim match dimension.kind {
    :outer => is_nearest(result.units, plastic, whole)
    :hole => is_nearest(-result.units, plastic, whole)
  }

  removed = total_removal(@plan, dimension, cavity)
  filled = divide_rounded(removed.units * (whole - @shrinkage.units), whole)
  growth_from(dimension.kind, Mm.units(filled))
}

// The process scales the whole part, holes and all, in every cavity.
fn Forecast.process_shift(self, size: Mm) -> Mm {
  claim is_nearest(-result.units, size.units * @plan.process.units, whole)

  Mm.units(-divide_rounded(size.units * @plan.process.units, whole))
}

// What a part from this cavity should measure next time, if it measured `size` at the trial.
pub fn Forecast.moved(self, dimension: Dimension, cavity: Int, size: Mm) -> Mm {
  size + @steel_shift(dimension, cavity) + @process_shift(size)
}

pub fn Forecast.size(self, dimension: Dimension, sample: Sample) -> Mm {
  claim if @plan == Plan {} { result == sample.size }

  @moved(dimension, sample.cavity, sample.size)
}

pub fn Forecast.passes(self, dimension: Dimension, sample: Sample) -> Bool {
  dimension.limits.accepts(@size(dimension, sample))
}

// The samples that would be outside their limits after the plan.
pub fn Forecast.misses(self, dimension: Dimension) -> List<Sample> {
  dimension.samples.filter(sample => not @passes(dimension, sample))
}

// The drawing's limits, widened just enough to take in these cavities' samples after the plan.
pub fn Forecast.limits_needed(self, dimension: Dimension, cavities: [Int]) -> Span {
  claim every it in dimension.samples {
    if cavities.has(it.cavity) { result.lower <= @size(dimension, it) <= result.upper }
  }

  claim result.lower <= dimension.limits.lower and result.upper >= dimension.limits.upper
  claim result.lower == dimension.limits.lower or any it in dimension.samples {
    cavities.has(it.cavity) and @size(dimension, it) == result.lower
  }

  claim result.upper == dimension.limits.upper or any it in dimension.samples {
    cavities.has(it.cavity) and @size(dimension, it) == result.upper
  }

  var lower = Mm(dimension.limits.lower), upper = Mm(dimension.limits.upper)
  for sample in dimension.samples {
    if not cavities.has(sample.cavity) { continue }
    lower = min(lower, @size(dimension, sample))
    upper = max(upper, @size(dimension, sample))
  }

  Span { lower, upper }
}

// A request doesn't count if its dimension is critical or its cavity has an answer, whatever the
// plan says.
pub fn Forecast.is_requested(self, dimension: Dimension, cavity: Int) -> Bool {
  @plan.has_request(dimension.id, cavity)
    and not dimension.is_critical
    and not dimension.answers.has(cavity)
}

// Whether the plan leaves a sample within limits that the customer has granted for its cavity.
pub fn Forecast.meets_grant(self, dimension: Dimension, sample: Sample) -> Bool {
  dimension.grant_in(sample.cavity) is some(limits) and limits.accepts(@size(dimension, sample))
}

// Whether the customer would take a sample as the plan leaves it, by the drawing or by a grant.
pub fn Forecast.is_accepted(self, dimension: Dimension, sample: Sample) -> Bool {
  @passes(dimension, sample) or @meets_grant(dimension, sample)
}

// The misses that a request covers, which are labeled "Concession". The customer hasn't answered.
pub fn Forecast.covered_misses(self, dimension: Dimension) -> List<Sample> {
  @misses(dimension).filter(sample => @is_requested(dimension, sample.cavity))
}

// The misses that still need a fix or a request.
pub fn Forecast.unsettled(self, dimension: Dimension) -> List<Sample> {
  dimension.samples.filter(sample => {
    not @is_accepted(dimension, sample) and not @is_requested(dimension, sample.cavity)
  })
}

// A requested cavity that the plan brings within limits has nothing to cover, so it isn't here.
pub fn Forecast.covered_cavities(self, dimension: Dimension) -> List<Int> {
  distinct_cavities(@covered_misses(dimension))
}

pub fn Forecast.unsettled_cavities(self, dimension: Dimension) -> List<Int> {
  claim every cavity in result { not @is_requested(dimension, cavity) }

  distinct_cavities(@unsettled(dimension))
}

// The toolroom is never sent the wrong way, or less far than its job says. Only opposite work on
// linked steel can take some of that depth back.
pub proof fn steel_is_finished_the_right_way(plan: Plan, dimension: Dimension, cavity: Int) {
  spec depth = plan.removal(dimension.id, cavity).units
  spec has_linked_cut = any link in dimension.links { plan.removal(link.source, cavity) > 0 }
  spec has_linked_weld = any link in dimension.links { plan.removal(link.source, cavity) < 0 }
  claim if finished_steel(plan, dimension, cavity) is some(finished)
      and dimension.steel_sizes.get(cavity) is some(measured) {
    growth = finished.units - measured.units
    match dimension.kind {
      :outer => (has_linked_weld or growth >= depth) and (has_linked_cut or growth <= depth)
      :hole => (has_linked_weld or growth <= -depth) and (has_linked_cut or growth >= -depth)
    }
  }
}

// A sample moves by its steel's change less the shrinkage, and by the process's share of its
// measured size. Rounding three times leaves it within a micron and a half of that.
pub proof fn a_part_moves_as_far_as_its_steel(
  forecast: Forecast,
  dimension: Dimension,
  sample: Sample,
) {
  // These are in millionths of a micron.
  spec moved = 1_000_000 * (forecast.size(dimension, sample).units - sample.size.units)
  spec by_steel =
    exact_removal(forecast.plan, dimension, sample.cavity) * (10_000 - forecast.shrinkage.units)
  spec by_process = -100 * sample.size.units * forecast.plan.process.units
  claim match dimension.kind {
    :outer => -1_500_000 <= moved - (by_process + by_steel) <= 1_500_000
    :hole => -1_500_000 <= moved - (by_process - by_steel) <= 1_500_000
  }
}

// Even a cut of one micron enlarges an outer dimension or shrinks a hole, and a weld does the
// opposite. Neither moves the part further than the steel.
pub proof fn any_work_moves_the_part(forecast: Forecast, dimension: Dimension, sample: Sample) {
  require forecast.plan.process == 0

  spec removed = total_removal(forecast.plan, dimension, sample.cavity).units
  spec moved = forecast.size(dimension, sample).units - sample.size.units
  claim match dimension.kind {
    :outer => (moved > 0) == (removed > 0) and (moved < 0) == (removed < 0)
    :hole => (moved < 0) == (removed > 0) and (moved > 0) == (removed < 0)
  }

  claim moved.abs() <= removed.abs()
}

// SPEC.md's first rule: "Removing steel only ever enlarges a part's outer dimension or shrinks its
// hole." That's so for any faces at all. Read from `deeper` back to `before`, it says the opposite
// of adding steel.
pub proof fn cutting_only_adds_plastic(
  before: Forecast,
  deeper: Forecast,
  dimension: Dimension,
  sample: Sample,
) {
  require deeper.shrinkage == before.shrinkage and deeper.plan.process == before.plan.process
  require every id: Int {
    deeper.plan.removal(id, sample.cavity) >= before.plan.removal(id, sample.cavity)
  }

  claim match dimension.kind {
    :outer => deeper.size(dimension, sample) >= before.size(dimension, sample)
    :hole => deeper.size(dimension, sample) <= before.size(dimension, sample)
  }
}

// Work on steel that a dimension isn't linked to, or in another cavity, leaves it where it was.
pub proof fn other_steel_changes_nothing(
  before: Forecast,
  after: Forecast,
  dimension: Dimension,
  sample: Sample,
) {
  require after.shrinkage == before.shrinkage and after.plan.process == before.plan.process
  require every id: Int {
    if id == dimension.id or dimension.follows(id) {
      after.plan.removal(id, sample.cavity) == before.plan.removal(id, sample.cavity)
    }
  }

  claim after.size(dimension, sample) == before.size(dimension, sample)
}

// The plastic doesn't know what the drawing asks for, so no limit has a say in where a sample goes.
pub proof fn limits_move_nothing(
  forecast: Forecast,
  dimension: Dimension,
  sample: Sample,
  limits: Limits,
) {
  claim forecast.size(Dimension { ..dimension, limits }, sample) == forecast.size(dimension, sample)
}
