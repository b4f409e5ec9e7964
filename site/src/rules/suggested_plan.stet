// "Suggest a plan", which takes the cheapest of each dimension's cards until none is of use.
import ./advice { ways_to_settle }
import ./cost { Cost, cost_of }
import ./dimension { Dimension }
import ./doubt { is_premature, keeps_waiting_requests }
import ./fix { Fix, SteelWork, applied, needed_part }
import ./forecast { Forecast }
import ./process_search { ProcessRange }
import ./safety { flaw_in, is_safe_change, keeps_passing, objection_to }

// Each request for `target` stays, and no depth is changed in its cavity.
spec fn leaves_requested_steel(target: Dimension, before: Forecast, after: Forecast) -> Bool {
  every cavity: Int {
    if before.is_requested(target, cavity) {
      after.is_requested(target, cavity) and every id: Int {
        after.plan.removal(id, cavity) == before.plan.removal(id, cavity)
      }
    }
  }
}

// Takes each way to settle `target` that's still needed and costs no more than `budget`.
fn settle(
  dimensions: [Dimension],
  start: Forecast,
  target: Dimension,
  range: ProcessRange,
  budget: Cost,
) -> Forecast {
  claim is_safe_change(dimensions, start, result)
  claim keeps_waiting_requests(dimensions, start, result)
  claim leaves_requested_steel(target, start, result)

  var forecast = copy start
  for advice in ways_to_settle(dimensions, start, target, range) {
    invariant is_safe_change(dimensions, start, forecast)
    invariant keeps_waiting_requests(dimensions, start, forecast)
    invariant leaves_requested_steel(target, start, forecast)

    :open(offered) = advice else continue
    if Int(cost_of(offered, start, target)) > Int(budget) { continue }
    fix = needed_part(offered, forecast.unsettled_cavities(target)) else continue
    if is_premature(dimensions, forecast, fix) { continue }

    // Two fixes that are each safe may not be safe together, so each is checked again in its turn.
    if objection_to(dimensions, forecast, fix) is none { forecast = applied(forecast, fix) }
  }

  forecast
}

// Whether every sample that this steel moves, in this cavity, would be accepted with no work done
// on it. Work that keeps one within the drawing's limits isn't spare, whatever is granted.
fn is_spare(dimensions: [Dimension], forecast: Forecast, source: Int, cavity: Int) -> Bool {
  claim if result {
    keeps_passing(dimensions, forecast, applied(forecast, no_work(source, cavity)))
  }

  without = applied(forecast, no_work(source, cavity))
  are_accepted = dimensions.all(it => {
    not it.moves_with(source)
      or it.samples_in(cavity).all(sample => without.is_accepted(it, sample))
  })

  are_accepted and dimensions.all(it => {
    it.samples.all(sample => not forecast.passes(it, sample) or without.passes(it, sample))
  })
}

fn no_work(source: Int, cavity: Int) -> Fix {
  :steel(SteelWork { source, cavities: [cavity], removal: 0 })
}

// Takes back the work that was added to `start`, where later fixes have done its job. Welds go
// first, and taking one back can leave more to spare. A granted sample may slip back, though no
// further out than it was at the start.
fn without_spare_work(dimensions: [Dimension], start: Forecast, settled: Forecast) -> Forecast {
  proved require is_safe_change(dimensions, start, settled)
  claim is_safe_change(dimensions, start, result)
  claim keeps_passing(dimensions, settled, result)
  claim identical(result.plan.requests, settled.plan.requests)

  var forecast = copy settled
  loop {
    invariant keeps_passing(dimensions, settled, forecast)

    added = forecast.plan.removals.keys()
      .filter(place => not start.plan.removals.has(place))
      .sorted_by(((source, cavity)) => forecast.plan.removal(source, cavity))
    var has_changed = false
    for (source, cavity) in added {
      invariant keeps_passing(dimensions, settled, forecast)

      fix = no_work(source, cavity)
      if is_spare(dimensions, forecast, source, cavity)
          and flaw_in(dimensions, forecast, fix) is none
          and safety.first_harmed(dimensions, start, applied(forecast, fix)) is none {
        forecast = applied(forecast, fix)
        has_changed = true
      }
    }

    if not has_changed { return forecast }
  }
}

// Adds to the plan until nothing more can be settled. Every dimension gets its chance at a cheap
// fix before any gets a dearer one, since one change of process often settles several. One with
// links comes after those with fewer, whose work may settle it too.
pub fn settle_all(dimensions: [Dimension], start: Forecast, range: ProcessRange) -> Forecast {
  // SPEC.md's second rule, for a whole plan: `is_safe_change` includes `keeps_passing`.
  claim is_safe_change(dimensions, start, result)
  claim keeps_waiting_requests(dimensions, start, result)

  var forecast = copy start
  targets = dimensions.sorted_by(it => it.links.size)
  for budget in Cost.all {
    invariant keeps_waiting_requests(dimensions, start, forecast)

    for target in targets {
      forecast = settle(dimensions, forecast, target, range, budget)
    }
  }

  without_spare_work(dimensions, start, forecast)
}
