// What the next trial's parts should measure, if a plan is carried out.
import ./dimension { Dimension, Link, Sample }
import ./plan { Plan, growth_from }
import ./units { Mm, Percent, divide_rounded, whole }

pub type Shrinkage = Percent where 0 <= it <= 10, "must be from 0 to 10"

pub data Forecast { shrinkage: Shrinkage, plan: Plan = Plan {} }

// The steel that a dimension loses in one cavity, by its own correction and through its links.
pub fn total_removal(plan: Plan, dimension: Dimension, cavity: Int) -> Mm {
  own = 100 * plan.removal(dimension.id, cavity).units
  linked = dimension.links.sum(link => removal_through(plan, link, cavity))
  Mm.units(divide_rounded(own + linked, 100))
}

// In hundredths of a micron, so that a sum of them is rounded only once.
fn removal_through(plan: Plan, link: Link, cavity: Int) -> Int {
  link.share * plan.removal(link.source, cavity).units
}

// What the steel should measure when the toolroom has finished, if it was measured before.
pub fn finished_steel(plan: Plan, dimension: Dimension, cavity: Int) -> Mm? {
  now = try dimension.steel_sizes.get(cavity)
  now + growth_from(dimension.kind, total_removal(plan, dimension, cavity))
}

// The plastic that fills a cut shrinks like the rest, so the part moves a little less than the
// steel.
fn Forecast.steel_shift(self, dimension: Dimension, cavity: Int) -> Mm {
  removed = total_removal(@plan, dimension, cavity)
  filled = divide_rounded(removed.units * (whole - @shrinkage.units), whole)
  growth_from(dimension.kind, Mm.units(filled))
}

// The process scales the whole part, holes and all, in every cavity.
fn Forecast.process_shift(self, dimension: Dimension) -> Mm {
  Mm.units(-divide_rounded(dimension.limits.middle().units * @plan.process.units, whole))
}

pub fn Forecast.shift(self, dimension: Dimension, cavity: Int) -> Mm {
  @steel_shift(dimension, cavity) + @process_shift(dimension)
}

// Every shot from a cavity moves together, so no correction narrows their scatter.
pub fn Forecast.size(self, dimension: Dimension, sample: Sample) -> Mm {
  claim if @plan == Plan {} { result == sample.size }

  sample.size + @shift(dimension, sample.cavity)
}

pub fn Forecast.passes(self, dimension: Dimension, sample: Sample) -> Bool {
  dimension.limits.accepts(@size(dimension, sample))
}

// The samples that would be outside their limits after the plan.
pub fn Forecast.misses(self, dimension: Dimension) -> List<Sample> {
  dimension.samples.filter(sample => not @passes(dimension, sample))
}

// The drawing's limits, widened just enough to take in every sample after the plan.
pub fn Forecast.limits_needed(self, dimension: Dimension) -> (Mm, Mm) {
  claim every it in dimension.samples { result.0 <= @size(dimension, it) <= result.1 }

  var lower = Mm(dimension.limits.lower), upper = Mm(dimension.limits.upper)
  for sample in dimension.samples {
    lower = min(lower, @size(dimension, sample))
    upper = max(upper, @size(dimension, sample))
  }

  (lower, upper)
}

// A dimension that has since been marked critical isn't conceded, whatever the plan says.
pub fn Forecast.is_conceded(self, dimension: Dimension) -> Bool {
  @plan.concessions.has(dimension.id) and not dimension.is_critical
}

// Removing more steel, from any faces at all, never shrinks an outer dimension or enlarges a hole.
// Read from `deeper` back to `before`, it says the opposite of adding steel.
pub proof fn cutting_only_adds_plastic(
  before: Forecast,
  deeper: Forecast,
  dimension: Dimension,
  sample: Sample,
) {
  require deeper.shrinkage == before.shrinkage and deeper.plan.process == before.plan.process
  require every id: Int {
    deeper.plan.removal(id, sample.cavity) >= before.plan.removal(id, sample.cavity)
  }

  claim match dimension.kind {
    :outer => deeper.size(dimension, sample) >= before.size(dimension, sample)
    :hole => deeper.size(dimension, sample) <= before.size(dimension, sample)
  }
}

// Work on steel that a dimension isn't linked to, or in another cavity, leaves it where it was.
pub proof fn other_steel_changes_nothing(
  before: Forecast,
  after: Forecast,
  dimension: Dimension,
  sample: Sample,
) {
  require after.shrinkage == before.shrinkage and after.plan.process == before.plan.process
  require every id: Int {
    if id == dimension.id or dimension.follows(id) {
      after.plan.removal(id, sample.cavity) == before.plan.removal(id, sample.cavity)
    }
  }

  claim after.size(dimension, sample) == before.size(dimension, sample)
}
