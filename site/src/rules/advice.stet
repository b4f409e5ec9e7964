// The cards for one dimension: what the three searches propose, checked and put in order.
import ./cost { Cost, cost_of }
import ./dimension { Dimension }
import ./doubt { avoids_doubts, is_doubtful, is_premature, keeps_doubtful_work }
import ./fix { Advice, Request, SteelWork, applied, needed_part }
import ./forecast { Forecast }
import ./process_search { ProcessRange }
import ./requests
import ./safety { is_harmless, objection_to, vetted }
import ./steel_search

fn proposals(
  dimensions: [Dimension],
  forecast: Forecast,
  target: Dimension,
  range: ProcessRange,
) -> List<Advice> {
  (unsettled, covered) = (forecast.unsettled_cavities(target), forecast.covered_cavities(target))
  if unsettled.is_empty() and covered.is_empty() { return [] }

  // Its own steel comes first, wherever the drawing lists it.
  sources =
    dimensions.filter(it => it.has_own_steel() and target.moves_with(it.id)).map(it => it.id)

  // Work in a requested cavity is offered by itself, since it's never the suggestion.
  var found = sources.sorted_by(id => id != target.id).flat_map(source => {
    steel_search.proposals(dimensions, forecast, target, source, unsettled)
      + steel_search.proposals(dimensions, forecast, target, source, covered)
  })

  if found.is_empty() { found.push(:closed(:no_steel)) }
  found.push(process_search.proposal(dimensions, forecast, target, range))
  found + requests.proposals(dimensions, forecast, target)
}

// Whatever was mistyped, the work doesn't count on moving a part by over both 0.500 and a tenth of
// its size to have it within limits.
spec fn is_modest(dimensions: [Dimension], work: SteelWork, after: Forecast) -> Bool {
  every it in dimensions {
    every sample in it.samples {
      moved = (after.size(it, sample).units - sample.size.units).abs()
      is_reached = it.moves_with(work.source) and work.cavities.has(sample.cavity)
      if is_reached and after.passes(it, sample) { moved <= 500 or 10 * moved <= sample.size.units }
    }
  }
}

spec fn may_be_requested(dimensions: [Dimension], request: Request) -> Bool {
  every it in dimensions {
    every cavity in request.cavities {
      if it.id == request.id {
        not it.is_critical and not is_doubtful(it, cavity) and not it.answers.has(cavity)
      }
    }
  }
}

// The open ways come first, from the cheapest. There are none at all if `target` has no misses
// but granted ones.
pub fn ways_to_settle(
  dimensions: [Dimension],
  forecast: Forecast,
  target: Dimension,
  range: ProcessRange,
) -> List<Advice> {
  // SPEC.md's second rule, for each card: `is_harmless` includes `keeps_passing`.
  claim every advice in result {
    if advice is :open(fix) { is_harmless(dimensions, forecast, applied(forecast, fix)) }
  }

  claim every advice in result {
    if advice is :open(fix) {
      avoids_doubts(dimensions, fix)
        and keeps_doubtful_work(dimensions, forecast.plan, applied(forecast, fix).plan)
    }
  }

  claim every advice in result {
    if advice is :open(:steel(work)) {
      is_modest(dimensions, work, applied(forecast, :steel(work)))
    }
  }

  claim every advice in result {
    if advice is :open(:request(request)) { may_be_requested(dimensions, request) }
  }

  // So a way that's offered isn't refused when it's taken.
  claim every advice in result {
    if advice is :open(fix) { objection_to(dimensions, forecast, fix) is none }
  }

  var ways = proposals(dimensions, forecast, target, range)
    .map(advice => vetted(dimensions, forecast, advice))
  ways.sort_by(advice => match advice {
    :open(fix) => Int(cost_of(fix, forecast, target))
    :closed(_) => Cost.all.size
  })

  ways
}

// Which of `ways` to mark as the suggestion. It's the first that's open, needed and needn't wait.
pub fn suggestion_among(
  ways: [Advice],
  dimensions: [Dimension],
  forecast: Forecast,
  target: Dimension,
) -> Size? {
  claim if result is some(at) {
    ways[at] is :open(fix) and not is_premature(dimensions, forecast, fix)
  }

  claim if result is some(at) and ways[at] is :open(:steel(work)) {
    every cavity in work.cavities { not forecast.is_requested(target, cavity) }
  }

  unsettled = forecast.unsettled_cavities(target)
  ways.find_where(advice => {
    advice is :open(fix)
      and needed_part(fix, unsettled) == some(fix)
      and not is_premature(dimensions, forecast, fix)
  })
}
