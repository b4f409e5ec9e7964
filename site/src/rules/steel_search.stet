// Finds how much steel to cut or add, to bring a dimension in without harming those linked to it.
import ./diagnosis
import ./dimension { Dimension, Sample }
import ./doubt
import ./fix { Advice, SteelWork, applied }
import ./forecast { Forecast }
import ./plan { Removal, deepest, removal_for }
import ./safety
import ./span { Span }
import ./units { Mm, divide_rounded }

// The toolroom would rather work to a multiple of this many microns.
const toolroom_step = 5

// No work is best. After that, the middle leaves the most room for error on both sides.
fn best_of(depths: Span) -> Removal {
  if depths.has(0) { return 0 }
  middle = (depths.lower + depths.upper).units / 2
  round = Mm.units(divide_rounded(middle, toolroom_step) * toolroom_step)
  if depths.has(round) { round } else { Mm.units(middle) }
}

// The first depth at which `holds` is true, given that it stays true from there on.
fn first_depth(holds: fn(Mm) -> Bool) -> Mm {
  var low = -deepest.units, high = deepest.units + 1
  while low < high {
    middle = (low + high).floor_div(2)
    if holds(Mm.units(middle)) { high = middle } else { low = middle + 1 }
  }

  Mm.units(low)
}

// The depths of `work` that leave each sample within `room_for` it. A deeper cut only ever adds
// plastic, so they're one unbroken run, and halving finds its ends.
fn depths_for(
  forecast: Forecast,
  work: SteelWork,
  dimension: Dimension,
  room_for: fn(Sample) -> Span,
) -> Span {
  samples = dimension.samples.filter(sample => work.cavities.has(sample.cavity))
  var tried = copy forecast
  shallowest = first_depth(depth => {
    tried.plan.set_removal(work.source, work.cavities, depth)
    samples.all(sample => extra_plastic(tried, dimension, sample, room_for(sample)) >= 0)
  })

  too_deep = first_depth(depth => {
    tried.plan.set_removal(work.source, work.cavities, depth)
    samples.any(sample => extra_plastic(tried, dimension, sample, room_for(sample)) > 0)
  })

  Span { lower: shallowest, upper: too_deep - 0.001 }
}

// How far a sample is outside `room`, counted as positive when the part has too much plastic there.
fn extra_plastic(forecast: Forecast, dimension: Dimension, sample: Sample, room: Span) -> Mm {
  size = forecast.size(dimension, sample)
  removal_for(dimension.kind, size - size.clamp(room.lower, room.upper))
}

fn safe_depths(forecast: Forecast, work: SteelWork, dimension: Dimension) -> Span {
  depths_for(forecast, work, dimension, sample => safety.safe_room(forecast, dimension, sample))
}

// Which limits the work is to bring a dimension within, from the first choice.
type Aim = drawing | grant

fn settling_depths(forecast: Forecast, work: SteelWork, target: Dimension, aim: Aim) -> Span {
  if aim == :drawing {
    return depths_for(forecast, work, target, _ => target.limits.span())
  }

  granted = depths_for(forecast, work, target, sample => {
    limits = target.grant_in(sample.cavity) else panic("only a granted cavity aims at its grant")
    limits.span()
  })

  granted.overlap(safe_depths(forecast, work, target))
}

// Looks for one depth, on the steel of `source`, that settles `target` in all of `cavities`.
fn search(
  dimensions: [Dimension],
  forecast: Forecast,
  target: Dimension,
  source: Int,
  cavities: List<Int>,
  aim: Aim,
) -> Advice {
  place = SteelWork { source, cavities, removal: 0 }
  var depths = settling_depths(forecast, place, target, aim)
  if depths.is_empty() {
    is_scattered = cavities.any(it => diagnosis.scatter(target, it) >= target.limits.width())
    return :closed(if is_scattered { :scatter(cavities) } else { :too_deep(cavities) })
  }

  wanted = SteelWork { ..place, removal: best_of(depths) }
  for other in dimensions {
    if other.id == target.id or not other.moves_with(source) { continue }
    if cavities.first_where(it => not other.is_measured_in(it)) is some(cavity) {
      return :closed(:unmeasured(wanted, other.name, cavity))
    }

    depths = depths.overlap(safe_depths(forecast, place, other))
    if depths.is_empty() { return :closed(:harms(:steel(wanted), other.name)) }
  }

  :open(:steel(SteelWork { ..place, removal: best_of(depths) }))
}

// Cavities that only share the common error get one depth if they can, so that the toolroom has
// one setup for them. One with a local error gets its own.
fn search_in_groups(
  dimensions: [Dimension],
  forecast: Forecast,
  target: Dimension,
  source: Int,
  failing: [Int],
  aim: Aim,
) -> List<Advice> {
  if failing.is_empty() { return [] }
  found = diagnosis.diagnose(target) else return []
  local = found.local_errors().map(it => it.cavity).filter(cavity => failing.has(cavity))
  alike = failing.filter(cavity => not local.has(cavity))
  for_local = local.map(cavity => search(dimensions, forecast, target, source, [cavity], aim))
  if alike.is_empty() { return for_local }

  together = search(dimensions, forecast, target, source, alike, aim)
  if together is :open(_) { return [together] + for_local }

  apart = alike.map(cavity => search(dimensions, forecast, target, source, [cavity], aim))
  is_one_obstacle = together is :closed(:harms(_, _)) and apart.all(it => it is :closed(_))
  (if is_one_obstacle { [together] } else { apart }) + for_local
}

// Whether this steel can safely bring a cavity within its granted limits, but not the drawing's.
fn needs_grant(
  dimensions: [Dimension],
  forecast: Forecast,
  target: Dimension,
  source: Int,
  cavity: Int,
) -> Bool {
  if target.grant_in(cavity) is none { return false }
  reached = Aim.all.first_where(aim => {
    search(dimensions, forecast, target, source, [cavity], aim) is :open(fix)
      and safety.first_used_up(dimensions, forecast.plan, applied(forecast, fix).plan) is none
  })

  reached == some(:grant)
}

// Cavities that a doubt holds back are set aside first, so that the rest can still share a depth.
pub fn proposals(
  dimensions: [Dimension],
  forecast: Forecast,
  target: Dimension,
  source: Int,
  failing: [Int],
) -> List<Advice> {
  holds = doubt.holds_on(dimensions, source, failing)
  free = failing.filter(cavity => not holds.any(hold => hold.cavities.has(cavity)))
  to_grant = free.filter(cavity => needs_grant(dimensions, forecast, target, source, cavity))
  to_drawing = free.filter(cavity => not to_grant.has(cavity))
  search_in_groups(dimensions, forecast, target, source, to_drawing, :drawing)
    + search_in_groups(dimensions, forecast, target, source, to_grant, :grant)
    + holds.map(hold => Advice.closed(:doubtful_steel(hold)))
}
