// The check that every offer and suggestion has to pass, which is `objection_to`, at the end. What
// it rules out comes first. The searches elsewhere only propose.
import ./dimension { Dimension, Limits, Sample }
import ./doubt { avoids_doubts, keeps_doubtful_requests, keeps_doubtful_work }
import ./fix { Advice, Fix, Obstacle, applied }
import ./forecast { Forecast, finished_steel }
import ./plan { Plan, Work }
import ./span { Span }
import ./units { Mm }

pub spec fn is_within(dimension: Dimension, size: Mm) -> Bool {
  dimension.limits.lower <= size <= dimension.limits.upper
}

spec fn distance_outside(dimension: Dimension, size: Mm) -> Int {
  max(0, max(dimension.limits.lower.units - size.units, size.units - dimension.limits.upper.units))
}

// SPEC.md's second rule: "A suggested cut never pushes a linked, passing dimension outside its
// limits." This asks it of any change of plan, and of every sample.
pub spec fn keeps_passing(dimensions: [Dimension], before: Forecast, after: Forecast) -> Bool {
  every it in dimensions {
    every sample in it.samples {
      if is_within(it, before.size(it, sample)) { is_within(it, after.size(it, sample)) }
    }
  }
}

// No sample ends up further outside its limits, even one that was already failing.
pub spec fn worsens_nothing(dimensions: [Dimension], before: Forecast, after: Forecast) -> Bool {
  every it in dimensions {
    every sample in it.samples {
      distance_outside(it, after.size(it, sample)) <= distance_outside(it, before.size(it, sample))
    }
  }
}

// A sample that passed at the trial isn't moved to anywhere outside its limits. This matters when
// the plan so far has already pushed it out, since a smaller overcut is still an overcut.
pub spec fn spares_good_parts(dimensions: [Dimension], before: Forecast, after: Forecast) -> Bool {
  every it in dimensions {
    every sample in it.samples {
      if is_within(it, sample.size) and after.size(it, sample) != before.size(it, sample) {
        is_within(it, after.size(it, sample))
      }
    }
  }
}

// The customer would take this size, by the drawing or by a grant for the cavity.
spec fn is_accepted(dimension: Dimension, cavity: Int, size: Mm) -> Bool {
  is_within(dimension, size)
    or (dimension.answers.get(cavity) is some(:granted(limits))
      and limits.lower <= size <= limits.upper)
}

// A sample that was granted is still granted, or passes.
spec fn keeps_grants(dimensions: [Dimension], before: Forecast, after: Forecast) -> Bool {
  every it in dimensions {
    every sample in it.samples {
      if is_accepted(it, sample.cavity, before.size(it, sample)) {
        is_accepted(it, sample.cavity, after.size(it, sample))
      }
    }
  }
}

// A cut enlarges an outer dimension and shrinks a hole, and only a weld does the opposite.
spec fn work_needed(dimension: Dimension, size: Mm) -> Work? {
  if is_within(dimension, size) { return none }
  if (size < dimension.limits.lower) == (dimension.kind == :outer) { Work.cut } else { Work.weld }
}

// A sample that needed a cut isn't carried out past its other limit, unless it's granted there.
spec fn turns_no_cut_to_weld(dimensions: [Dimension], before: Forecast, after: Forecast) -> Bool {
  every it in dimensions {
    every sample in it.samples {
      size = after.size(it, sample)
      if work_needed(it, before.size(it, sample)) == some(:cut)
          and work_needed(it, size) == some(:weld) {
        is_accepted(it, sample.cavity, size)
      }
    }
  }
}

pub spec fn is_harmless(dimensions: [Dimension], before: Forecast, after: Forecast) -> Bool {
  keeps_passing(dimensions, before, after)
    and worsens_nothing(dimensions, before, after)
    and spares_good_parts(dimensions, before, after)
    and keeps_grants(dimensions, before, after)
    and turns_no_cut_to_weld(dimensions, before, after)
}

// Where a suggestion may leave a sample that it moves.
pub fn safe_room(before: Forecast, dimension: Dimension, sample: Sample) -> Span {
  // It goes no further outside its limits than it is at the trial, or in the plan so far.
  (limits, size) = (dimension.limits, before.size(dimension, sample))
  allowance = min(limits.miss(sample.size).abs(), limits.miss(size).abs())
  room = Span { lower: limits.lower - allowance, upper: limits.upper + allowance }

  // One that meets its grant stays within that too.
  grant = dimension.grant_in(sample.cavity)
  if grant is some(granted) and granted.accepts(size) { return room.overlap(granted.span()) }

  // One that needs a cut may go only as far as is accepted, since only a weld would bring it back.
  accepted = widened(limits, grant)
  match dimension.kind {
    :outer if size < limits.lower => Span { ..room, upper: min(room.upper, accepted.upper) }
    :hole if size > limits.upper => Span { ..room, lower: max(room.lower, accepted.lower) }
    else => room
  }
}

// A trial's grants always take in the drawing's limits. But the claims here are about any
// Dimension, and a grant that lay apart from its limits would leave a gap that isn't accepted.
fn widened(limits: Limits, grant: Limits?) -> Limits {
  if grant is some(granted) and granted.takes_in(limits) { granted } else { limits }
}

fn is_harmed(dimension: Dimension, sample: Sample, before: Forecast, after: Forecast) -> Bool {
  size = after.size(dimension, sample)
  if size == before.size(dimension, sample) { return false }
  not safe_room(before, dimension, sample).has(size)
}

// The first dimension that going from `before` to `after` would harm.
pub fn first_harmed(dimensions: [Dimension], before: Forecast, after: Forecast) -> Size? {
  claim if result is none { is_harmless(dimensions, before, after) }
  claim if result is some(at) { at < dimensions.size }

  dimensions.find_where(it => it.samples.any(sample => is_harmed(it, sample, before, after)))
}

// The checks above say nothing of a dimension where it has no samples, so no depth that reaches it
// there is changed.
spec fn keeps_unmeasured_work(dimensions: [Dimension], before: Plan, after: Plan) -> Bool {
  every it in dimensions {
    every cavity: Int {
      every id: Int {
        if not it.is_measured_in(cavity) and (id == it.id or it.follows(id)) {
          after.removal(id, cavity) == before.removal(id, cavity)
        }
      }
    }
  }
}

spec fn requests_nothing_critical(dimensions: [Dimension], before: Plan, after: Plan) -> Bool {
  every it in dimensions {
    every cavity: Int {
      if it.is_critical and after.has_request(it.id, cavity) { before.has_request(it.id, cavity) }
    }
  }
}

spec fn requests_nothing_answered(dimensions: [Dimension], before: Plan, after: Plan) -> Bool {
  every it in dimensions {
    every cavity: Int {
      if it.answers.has(cavity) and after.has_request(it.id, cavity) {
        before.has_request(it.id, cavity)
      }
    }
  }
}

// What rules a fix out, whatever the samples measure.
fn obstacle_to(dimensions: [Dimension], before: Forecast, fix: Fix) -> Obstacle? {
  claim if result is none {
    keeps_unmeasured_work(dimensions, before.plan, applied(before, fix).plan)
      and requests_nothing_critical(dimensions, before.plan, applied(before, fix).plan)
      and requests_nothing_answered(dimensions, before.plan, applied(before, fix).plan)
  }

  claim if result is none and fix is :request(request) {
    every it in dimensions {
      it.id != request.id
        or (not it.is_critical and every cavity in request.cavities { not it.answers.has(cavity) })
    }
  }

  match fix {
    :steel(work) => {
      for it in dimensions {
        if not it.moves_with(work.source) { continue }
        cavity = work.cavities.first_where(number => not it.is_measured_in(number)) else continue
        return :unmeasured(work, it.name, cavity)
      }

      none
    }
    :process(_) => none
    :request(request) => {
      for it in dimensions {
        if it.id != request.id { continue }
        if it.is_critical { return :critical }
        answered = request.cavities.filter(cavity => it.answers.has(cavity))
        if not answered.is_empty() { return :answered(answered) }
      }

      none
    }
  }
}

// No steel that had a size above zero is to be finished to nothing, or to less.
spec fn keeps_steel_sizes_real(dimensions: [Dimension], before: Plan, after: Plan) -> Bool {
  every it in dimensions {
    every cavity, _ in it.steel_sizes {
      if is_used_up(after, it, cavity) { is_used_up(before, it, cavity) }
    }
  }
}

pub fn is_used_up(plan: Plan, dimension: Dimension, cavity: Int) -> Bool {
  claim result == (finished_steel(plan, dimension, cavity) is some(size) and size.units < 1)

  finished_steel(plan, dimension, cavity) is some(size) and size <= 0
}

// A cavity where a steel size would come to nothing. A slip in a small limit can ask for that.
pub fn first_used_up(dimensions: [Dimension], before: Plan, after: Plan) -> Int? {
  claim (result is none) == keeps_steel_sizes_real(dimensions, before, after)

  for it in dimensions {
    for cavity, _ in it.steel_sizes {
      if is_used_up(after, it, cavity) and not is_used_up(before, it, cavity) { return cavity }
    }
  }

  none
}

// What has to hold of a change of plan, wherever it takes the samples.
spec fn has_no_flaw(dimensions: [Dimension], before: Plan, after: Plan) -> Bool {
  keeps_doubtful_work(dimensions, before, after)
    and keeps_doubtful_requests(dimensions, before, after)
    and keeps_unmeasured_work(dimensions, before, after)
    and requests_nothing_critical(dimensions, before, after)
    and requests_nothing_answered(dimensions, before, after)
    and keeps_steel_sizes_real(dimensions, before, after)
}

// What has to hold of a plan that the page's own advice has changed.
pub spec fn is_safe_change(dimensions: [Dimension], before: Forecast, after: Forecast) -> Bool {
  after.shrinkage == before.shrinkage
    and is_harmless(dimensions, before, after)
    and has_no_flaw(dimensions, before.plan, after.plan)
}

// What rules a fix out, short of harming a sample.
pub fn flaw_in(dimensions: [Dimension], forecast: Forecast, fix: Fix) -> Obstacle? {
  claim if result is none {
    has_no_flaw(dimensions, forecast.plan, applied(forecast, fix).plan)
  }

  claim if result is none { avoids_doubts(dimensions, fix) }

  if doubt.obstacle_to(dimensions, fix) is some(obstacle) { return obstacle }
  if obstacle_to(dimensions, forecast, fix) is some(obstacle) { return obstacle }

  // A fix that avoids every doubt leaves the work and the requests there as they were.
  proof doubt.avoiding_doubts_keeps_them(dimensions, forecast, fix)
  :too_deep([try first_used_up(dimensions, forecast.plan, applied(forecast, fix).plan)])
}

// Why a fix can't be added to the plan. It's the one check that every offer has to pass.
pub fn objection_to(dimensions: [Dimension], forecast: Forecast, fix: Fix) -> Obstacle? {
  claim if result is none { is_safe_change(dimensions, forecast, applied(forecast, fix)) }
  claim if result is none { avoids_doubts(dimensions, fix) }

  if flaw_in(dimensions, forecast, fix) is some(obstacle) { return obstacle }
  harmed = try first_harmed(dimensions, forecast, applied(forecast, fix))
  :harms(fix, dimensions[harmed].name)
}

// Closes a way that would do harm or that rests on a doubt, whichever search proposed it.
pub fn vetted(dimensions: [Dimension], forecast: Forecast, advice: Advice) -> Advice {
  claim if result is :open(fix) { objection_to(dimensions, forecast, fix) is none }

  :open(fix) = advice else return advice
  :closed(objection_to(dimensions, forecast, fix) else return advice)
}
