// Finds a change of process that brings a dimension in without harming the others.
import ./dimension { Dimension, distinct_cavities }
import ./fix { Advice, Fix, applied }
import ./forecast { Forecast }
import ./plan { ProcessChange }
import ./safety { vetted }
import ./units { Percent }

// How far the press can move the shrinkage, either way, and still make sound parts.
pub type ProcessRange = Percent where 0 <= it <= 1, "must be from 0 to 1"

// How far the shrinkage can be lowered. No packing makes a part larger than its steel.
pub fn packing_room(forecast: Forecast, range: ProcessRange) -> Percent {
  min(Percent(range), Percent(forecast.shrinkage))
}

// The cavities that a change of process has to bring in. The requested ones count only when there
// are no others.
fn process_cavities(forecast: Forecast, target: Dimension) -> List<Int> {
  unsettled = forecast.unsettled_cavities(target)
  if unsettled.is_empty() { forecast.covered_cavities(target) } else { unsettled }
}

// The cavities that a fix is for, and that it leaves outside the drawing's limits. An open way does
// that only where it reaches the granted ones.
pub fn left_to_grants(fix: Fix, forecast: Forecast, target: Dimension) -> List<Int> {
  cavities: List<Int> = match fix {
    :steel(work) => work.cavities
    :process(_) => process_cavities(forecast, target)
    :request(_) => []
  }

  distinct_cavities(applied(forecast, fix).misses(target)).filter(it => cavities.has(it))
}

// Of the settings that settle `target`, harm nothing and leave the fewest cavities to their grants,
// this takes the middle one.
pub fn proposal(
  dimensions: [Dimension],
  forecast: Forecast,
  target: Dimension,
  range: ProcessRange,
) -> Advice {
  cavities = process_cavities(forecast, target)
  samples = target.samples.filter(it => cavities.has(it.cavity) or forecast.meets_grant(target, it))
  var settling = List<Fix>()
  for step in -packing_room(forecast, range).units..=range.units {
    fix = Fix.process(ProcessChange(Percent.units(step)))
    after = applied(forecast, fix)
    if samples.all(it => after.is_accepted(target, it)) { settling.push(fix) }
  }

  gentlest = settling.min_by(fix => applied(forecast, fix).plan.process.abs())
    else return :closed(:beyond_process)
  safe = settling.filter(fix => vetted(dimensions, forecast, :open(fix)) is :open(_))
  fewest = safe.map(fix => left_to_grants(fix, forecast, target).size).min()
  best = safe.filter(fix => some(left_to_grants(fix, forecast, target).size) == fewest)
  vetted(dimensions, forecast, :open(best.get(best.size / 2) else gentlest))
}
