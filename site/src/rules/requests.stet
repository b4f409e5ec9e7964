// Which cavities a concession can be asked for, and which of them are offered together.
import ./dimension { Dimension, distinct_cavities }
import ./doubt { doubtful_cavities, is_doubtful, waiting_cavities }
import ./fix { Advice, Request }
import ./forecast { Forecast }

// A customer is likely to accept a miss of up to a quarter of the tolerance, and these have more.
pub fn large_cavities(forecast: Forecast, target: Dimension) -> List<Int> {
  spec lower = target.limits.lower.units
  spec upper = target.limits.upper.units
  claim every cavity: Int {
    (not result.has(cavity)) == every it in target.samples {
      it.cavity != cavity
        or 5 * lower - upper <= 4 * forecast.size(target, it).units <= 5 * upper - lower
    }
  }

  distinct_cavities(target.samples.filter(sample => {
    target.limits.miss(forecast.size(target, sample)).abs() * 4 > target.limits.width()
  }))
}

pub fn cavities_to_offer(forecast: Forecast, target: Dimension) -> List<Int> {
  claim every cavity in result {
    not target.is_critical and not is_doubtful(target, cavity) and not target.answers.has(cavity)
  }

  if target.is_critical { return [] }
  doubtful = doubtful_cavities(target)
  forecast.unsettled_cavities(target)
    .filter(cavity => not doubtful.has(cavity) and not target.answers.has(cavity))
}

// One request for the small cavities, and one for the large. Those that wait are set apart, so that
// they don't keep the others from being suggested.
pub fn proposals(dimensions: [Dimension], forecast: Forecast, target: Dimension) -> List<Advice> {
  if target.is_critical { return [:closed(:critical)] }

  offered = cavities_to_offer(forecast, target)
  large = large_cavities(forecast, target)
  waiting = waiting_cavities(dimensions, forecast, target)
  var found = List<Advice>()
  for is_waiting in [false, true] {
    for is_large in [false, true] {
      cavities = offered.filter(it => waiting.has(it) == is_waiting and large.has(it) == is_large)
      if not cavities.is_empty() {
        found.push(:open(:request(Request { id: target.id, cavities })))
      }
    }
  }

  left = forecast.unsettled_cavities(target).filter(cavity => not offered.has(cavity))
  answered = left.filter(cavity => target.answers.has(cavity))
  doubtful = left.filter(cavity => not target.answers.has(cavity))
  if not answered.is_empty() { found.push(:closed(:answered(answered))) }
  if not doubtful.is_empty() { found.push(:closed(:doubtful_limits(doubtful))) }
  found
}
