// What the page suggests: the ways to settle one dimension, and a plan for the whole part.
import ./dimension { Dimension, distinct_cavities }
import ./doubt {
  avoids_doubts, is_doubtful, is_premature, keeps_doubtful_work, keeps_waiting_requests,
}
import ./fix { Advice, Fix, Request, SteelWork, applied }
import ./forecast { Forecast }
import ./plan { ProcessChange }
import ./requests
import ./safety { flaw_in, is_harmless, is_safe_change, keeps_passing, objection_to, vetted }
import ./steel_search
import ./units { Percent }

// How far the press can move the shrinkage, either way, and still make sound parts.
pub type ProcessRange = Percent where 0 <= it <= 1, "must be from 0 to 1"

// From the cheapest to the last resort.
pub type Cost = free | cut | small_request | weld | large_request

pub fn cost_of(fix: Fix, forecast: Forecast, target: Dimension) -> Cost {
  match fix {
    :steel(work) if work.removal > 0 => :cut
    :steel(work) if work.removal < 0 => :weld
    :steel(_) | :process(_) => :free
    :request(request) => {
      is_large = requests.large_cavities(forecast, target).any(it => request.cavities.has(it))
      if is_large { :large_request } else { :small_request }
    }
  }
}

// How far the shrinkage can be lowered. No packing makes a part larger than its steel.
pub fn packing_room(forecast: Forecast, range: ProcessRange) -> Percent {
  min(Percent(range), Percent(forecast.shrinkage))
}

// The cavities that a change of process has to bring in. The requested ones count only when there
// are no others.
fn process_cavities(forecast: Forecast, target: Dimension) -> List<Int> {
  unsettled = forecast.unsettled_cavities(target)
  if unsettled.is_empty() { forecast.covered_cavities(target) } else { unsettled }
}

// The cavities that a fix is for, and that it leaves outside the drawing's limits. An open way does
// that only where it reaches the granted ones.
pub fn left_to_grants(fix: Fix, forecast: Forecast, target: Dimension) -> List<Int> {
  cavities: List<Int> = match fix {
    :steel(work) => work.cavities
    :process(_) => process_cavities(forecast, target)
    :request(_) => []
  }

  distinct_cavities(applied(forecast, fix).misses(target)).filter(it => cavities.has(it))
}

// Of the settings that settle `target`, harm nothing and leave the fewest cavities to their grants,
// this takes the middle one.
fn process_proposal(
  dimensions: [Dimension],
  forecast: Forecast,
  target: Dimension,
  range: ProcessRange,
) -> Advice {
  cavities = process_cavities(forecast, target)
  samples = target.samples.filter(it => cavities.has(it.cavity) or forecast.meets_grant(target, it))
  var settling = List<Fix>()
  for step in -packing_room(forecast, range).units..=range.units {
    fix = Fix.process(ProcessChange(Percent.units(step)))
    after = applied(forecast, fix)
    if samples.all(it => after.passes(target, it) or after.meets_grant(target, it)) {
      settling.push(fix)
    }
  }

  gentlest = settling.min_by(fix => applied(forecast, fix).plan.process.abs())
    else return :closed(:beyond_process)
  safe = settling.filter(fix => vetted(dimensions, forecast, :open(fix)) is :open(_))
  fewest = safe.map(fix => left_to_grants(fix, forecast, target).size).min()
  best = safe.filter(fix => some(left_to_grants(fix, forecast, target).size) == fewest)
  vetted(dimensions, forecast, :open(best.get(best.size / 2) else gentlest))
}

fn proposals(
  dimensions: [Dimension],
  forecast: Forecast,
  target: Dimension,
  range: ProcessRange,
) -> List<Advice> {
  (unsettled, covered) = (forecast.unsettled_cavities(target), forecast.covered_cavities(target))
  if unsettled.is_empty() and covered.is_empty() { return [] }

  // Its own steel comes first, wherever the drawing lists it.
  sources =
    dimensions.filter(it => it.has_own_steel() and target.moves_with(it.id)).map(it => it.id)

  // Work in a requested cavity is offered by itself, since it's never the suggestion.
  var found = sources.sorted_by(id => id != target.id).flat_map(source => {
    steel_search.proposals(dimensions, forecast, target, source, unsettled)
      + steel_search.proposals(dimensions, forecast, target, source, covered)
  })

  if found.is_empty() { found.push(:closed(:no_steel)) }
  found.push(process_proposal(dimensions, forecast, target, range))
  found + requests.proposals(dimensions, forecast, target)
}

// Whatever was mistyped, the work doesn't count on moving a part by over both 0.500 and a tenth of
// its size to have it within limits.
spec fn is_modest(dimensions: [Dimension], work: SteelWork, after: Forecast) -> Bool {
  every it in dimensions {
    every sample in it.samples {
      moved = (after.size(it, sample).units - sample.size.units).abs()
      is_reached = it.moves_with(work.source) and work.cavities.has(sample.cavity)
      if is_reached and after.passes(it, sample) { moved <= 500 or 10 * moved <= sample.size.units }
    }
  }
}

spec fn may_be_requested(dimensions: [Dimension], request: Request) -> Bool {
  every it in dimensions {
    every cavity in request.cavities {
      if it.id == request.id {
        not it.is_critical and not is_doubtful(it, cavity) and not it.answers.has(cavity)
      }
    }
  }
}

// The open ways come first, from the cheapest. There are none at all if `target` has no misses
// but granted ones.
pub fn ways_to_settle(
  dimensions: [Dimension],
  forecast: Forecast,
  target: Dimension,
  range: ProcessRange,
) -> List<Advice> {
  claim every advice in result {
    if advice is :open(fix) { is_harmless(dimensions, forecast, applied(forecast, fix)) }
  }

  claim every advice in result {
    if advice is :open(fix) {
      avoids_doubts(dimensions, fix)
        and keeps_doubtful_work(dimensions, forecast.plan, applied(forecast, fix).plan)
    }
  }

  claim every advice in result {
    if advice is :open(:steel(work)) {
      is_modest(dimensions, work, applied(forecast, :steel(work)))
    }
  }

  claim every advice in result {
    if advice is :open(:request(request)) { may_be_requested(dimensions, request) }
  }

  // So a way that's offered isn't refused when it's taken.
  claim every advice in result {
    if advice is :open(fix) { objection_to(dimensions, forecast, fix) is none }
  }

  var ways = proposals(dimensions, forecast, target, range)
    .map(advice => vetted(dimensions, forecast, advice))
  ways.sort_by(advice => match advice {
    :open(fix) => Int(cost_of(fix, forecast, target))
    :closed(_) => Cost.all.size
  })

  ways
}

// Which of `ways` to mark as the suggestion. It's the first that's open, needed and needn't wait.
pub fn suggestion_among(
  ways: [Advice],
  dimensions: [Dimension],
  forecast: Forecast,
  target: Dimension,
) -> Size? {
  claim if result is some(at) {
    ways[at] is :open(fix) and not is_premature(dimensions, forecast, fix)
  }

  claim if result is some(at) and ways[at] is :open(:steel(work)) {
    every cavity in work.cavities { not forecast.is_requested(target, cavity) }
  }

  unsettled = forecast.unsettled_cavities(target)
  ways.find_where(advice => {
    advice is :open(fix)
      and needed_part(fix, unsettled) == some(fix)
      and not is_premature(dimensions, forecast, fix)
  })
}

// The fix, for just those of its cavities that are still unsettled.
fn needed_part(fix: Fix, unsettled: [Int]) -> Fix? {
  cavities: List<Int> = match fix {
    :steel(work) => work.cavities.filter(it => unsettled.has(it))
    :process(_) => unsettled
    :request(request) => request.cavities.filter(it => unsettled.has(it))
  }

  if cavities.is_empty() { return none }
  match fix {
    :steel(work) => Fix.steel(SteelWork { ..work, cavities })
    :process(_) => fix
    :request(request) => Fix.request(Request { ..request, cavities })
  }
}

// Each request for `target` stays, and no depth is changed in its cavity.
spec fn leaves_requested_steel(target: Dimension, before: Forecast, after: Forecast) -> Bool {
  every cavity: Int {
    if before.is_requested(target, cavity) {
      after.is_requested(target, cavity) and every id: Int {
        after.plan.removal(id, cavity) == before.plan.removal(id, cavity)
      }
    }
  }
}

// Takes each way to settle `target` that's still needed and costs no more than `budget`.
fn settle(
  dimensions: [Dimension],
  start: Forecast,
  target: Dimension,
  range: ProcessRange,
  budget: Cost,
) -> Forecast {
  claim is_safe_change(dimensions, start, result)
  claim keeps_waiting_requests(dimensions, start, result)
  claim leaves_requested_steel(target, start, result)

  var forecast = copy start
  for advice in ways_to_settle(dimensions, start, target, range) {
    invariant is_safe_change(dimensions, start, forecast)
    invariant keeps_waiting_requests(dimensions, start, forecast)
    invariant leaves_requested_steel(target, start, forecast)

    :open(offered) = advice else continue
    if Int(cost_of(offered, start, target)) > Int(budget) { continue }
    fix = needed_part(offered, forecast.unsettled_cavities(target)) else continue
    if is_premature(dimensions, forecast, fix) { continue }

    // Two fixes that are each safe may not be safe together, so each is checked again in its turn.
    if objection_to(dimensions, forecast, fix) is none { forecast = applied(forecast, fix) }
  }

  forecast
}

// Whether every sample that this steel moves, in this cavity, would pass or meet its grant with no
// work done on it. Work that keeps one within the drawing's limits isn't spare, whatever is
// granted.
fn is_spare(dimensions: [Dimension], forecast: Forecast, source: Int, cavity: Int) -> Bool {
  claim if result {
    keeps_passing(dimensions, forecast, applied(forecast, no_work(source, cavity)))
  }

  without = applied(forecast, no_work(source, cavity))
  is_accepted = dimensions.all(it => {
    not it.moves_with(source)
      or it.samples_in(cavity)
        .all(sample => without.passes(it, sample) or without.meets_grant(it, sample))
  })

  is_accepted and dimensions.all(it => {
    it.samples.all(sample => not forecast.passes(it, sample) or without.passes(it, sample))
  })
}

fn no_work(source: Int, cavity: Int) -> Fix {
  :steel(SteelWork { source, cavities: [cavity], removal: 0 })
}

// Takes back the work that was added to `start`, where later fixes have done its job. Welds go
// first, and taking one back can leave more to spare. A granted sample may slip back, though no
// further out than it was at the start.
fn without_spare_work(dimensions: [Dimension], start: Forecast, settled: Forecast) -> Forecast {
  proved require is_safe_change(dimensions, start, settled)
  claim is_safe_change(dimensions, start, result)
  claim keeps_passing(dimensions, settled, result)
  claim identical(result.plan.requests, settled.plan.requests)

  var forecast = copy settled
  loop {
    invariant keeps_passing(dimensions, settled, forecast)

    added = forecast.plan.removals.keys()
      .filter(place => not start.plan.removals.has(place))
      .sorted_by(((source, cavity)) => forecast.plan.removal(source, cavity))
    var has_changed = false
    for (source, cavity) in added {
      invariant keeps_passing(dimensions, settled, forecast)

      fix = no_work(source, cavity)
      if is_spare(dimensions, forecast, source, cavity)
          and flaw_in(dimensions, forecast, fix) is none
          and safety.first_harmed(dimensions, start, applied(forecast, fix)) is none {
        forecast = applied(forecast, fix)
        has_changed = true
      }
    }

    if not has_changed { return forecast }
  }
}

// Adds to the plan until nothing more can be settled. Every dimension gets its chance at a cheap
// fix before any gets a dearer one, since one change of process often settles several. One with
// links comes after those with fewer, whose work may settle it too.
pub fn settle_all(dimensions: [Dimension], start: Forecast, range: ProcessRange) -> Forecast {
  claim is_safe_change(dimensions, start, result)
  claim keeps_waiting_requests(dimensions, start, result)

  var forecast = copy start
  targets = dimensions.sorted_by(it => it.links.size)
  for budget in Cost.all {
    invariant keeps_waiting_requests(dimensions, start, forecast)

    for target in targets {
      forecast = settle(dimensions, forecast, target, range, budget)
    }
  }

  without_spare_work(dimensions, start, forecast)
}
