// Says in plain sentences what the measurements of a dimension show.
import ./rules/diagnosis { CavityError, Diagnosis, diagnose, scatter, unstable_cavities }
import ./rules/dimension { Dimension, distinct_cavities }
import ./rules/doubt { doubts_about }
import ./rules/forecast { Forecast }
import ./rules/safety { is_used_up }
import ./rules/trial { Setup }
import ./rules/units { Mm }
import ./words

pub fn findings(dimension: Dimension, setup: Setup) -> List<Text> {
  if dimension.samples.is_empty() { return ["No part has been measured for this dimension yet."] }

  var sentences: List<Text> = if diagnose(dimension) is some(found) { errors(found) } else { [] }
  for cavity in unstable_cavities(dimension) {
    sentences.push(
      "Cavity {cavity} scatters by {scatter(dimension, cavity)} from shot to shot, which is wider than the limits."
    )
  }

  for it in doubts_about(dimension) {
    figure = if it.steel is none { "a limit" } else { "the steel" }
    sentences.push(
      "In cavity {it.cavity} {figure} and the parts differ by over 10%, so check for a typing slip."
    )
  }

  missing = unmeasured(dimension, setup)
  if not missing.is_empty() {
    sentences.push("There are no samples from {words.cavities(missing, setup)}.")
  }

  sentences
}

// What a plan leaves open, and whatever it asks for that can't be done.
pub fn loose_ends(dimensions: [Dimension], forecast: Forecast, setup: Setup) -> List<Text> {
  var sentences = List<Text>()
  if forecast.shrinkage + forecast.plan.process < 0 {
    sentences.push(
      "No packing takes the shrinkage below zero, so the sizes expected here can’t be reached."
    )
  }

  sentences + dimensions.flat_map(it => loose_ends_in(it, forecast, setup))
}

// A good part that the plan would fail is named even under a request or a grant, since the plan is
// what spoils it.
fn loose_ends_in(dimension: Dimension, forecast: Forecast, setup: Setup) -> List<Text> {
  (misses, unsettled) = (forecast.misses(dimension), forecast.unsettled(dimension))
  spoiled = distinct_cavities(misses.filter(it => dimension.limits.accepts(it.size)))
  still_out = distinct_cavities(unsettled.filter(it => not dimension.limits.accepts(it.size)))
  used_up = setup.cavity_numbers().filter(cavity => is_used_up(forecast.plan, dimension, cavity))
  problems: List<(Text, List<Int>)> = [
    ("would have a steel size of zero or less", used_up),
    ("has good samples that this plan would push out of limits", spoiled),
    ("is still out of limits", still_out),
    ("hasn’t been measured", unmeasured(dimension, setup)),
  ]

  problems.filter(((_, cavities)) => not cavities.is_empty()).map(((problem, cavities)) => {
    "{dimension.name} {problem} in {words.cavities(cavities, setup)}."
  })
}

fn unmeasured(dimension: Dimension, setup: Setup) -> List<Int> {
  setup.cavity_numbers().filter(cavity => not dimension.is_measured_in(cavity))
}

fn errors(found: Diagnosis) -> List<Text> {
  if found.cavities.size == 1 {
    return ["The parts average {away(found.common)} the middle of the limits."]
  }

  local = found.local_errors()
  common = if found.has_common_error() {
    "Common error: the typical cavity runs {away(found.common)} the middle of the limits."
  } else {
    "No common error: the typical cavity runs near the middle of the limits."
  }

  if local.is_empty() { return [common, "No cavity stands apart from the rest."] }

  // With no third cavity to side with either, neither can be blamed.
  if found.cavities is [first, second] {
    gap = (first.average - second.average).abs()
    return [common, "Local error: cavities {first.cavity} and {second.cavity} are {gap} apart."]
  }

  [common] + local.map(local_error)
}

fn local_error(it: CavityError) -> Text {
  error = "Local error: cavity {it.cavity} runs {away(it.local)} the typical one."
  offset = it.steel_offset else return error
  if it.is_explained_by_steel() == some(true) {
    "{error} Its steel is {away(offset)} too, which accounts for it."
  } else {
    "{error} Its steel doesn’t account for that, so check its gate and cooling before any cut."
  }
}

fn away(error: Mm) -> Text { "{error.abs()} {if error < 0 { "under" } else { "over" }}" }
