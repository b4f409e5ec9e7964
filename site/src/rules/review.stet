// Says how each sample and each dimension stands, as measured and after the plan.
import ./dimension { Dimension, Sample }
import ./forecast { Forecast }
import ./safety { is_harmless, is_within }
import ./units { Mm }

// From the best to the worst.
pub table Outcome | label: Str      | tone: Literal {
  unmeasured      | "Not measured"  | "muted"
  passes          | "Passes"        | "success"
  fixed           | "Fixed by plan" | "success"
  granted         | "Granted"       | "primary"
  covered         | "Concession"    | "warning"
  unsettled       | "Unsettled"     | "danger"
  pushed_out      | "Pushed out"    | "danger"
}

pub fn Outcome.needs_attention(self) -> Bool { self is :unsettled | :pushed_out }

spec fn passed_trial(dimension: Dimension, sample: Sample) -> Bool {
  is_within(dimension, sample.size)
}

spec fn passes_after(forecast: Forecast, dimension: Dimension, sample: Sample) -> Bool {
  is_within(dimension, forecast.size(dimension, sample))
}

spec fn has_request(forecast: Forecast, dimension: Dimension, sample: Sample) -> Bool {
  forecast.plan.requests.has((dimension.id, sample.cavity))
    and not dimension.is_critical
    and not dimension.answers.has(sample.cavity)
}

// The plan leaves it on or inside the limits that were granted for its own dimension and cavity.
spec fn has_grant(forecast: Forecast, dimension: Dimension, sample: Sample) -> Bool {
  dimension.answers.get(sample.cavity) is some(:granted(limits))
    and limits.lower <= forecast.size(dimension, sample) <= limits.upper
}

spec fn is_settled(forecast: Forecast, dimension: Dimension, sample: Sample) -> Bool {
  passes_after(forecast, dimension, sample)
    or has_grant(forecast, dimension, sample)
    or has_request(forecast, dimension, sample)
}

// What each label tells the reader about a sample.
spec fn is_true_of(
  label: Outcome,
  forecast: Forecast,
  dimension: Dimension,
  sample: Sample,
) -> Bool {
  before = passed_trial(dimension, sample)
  after = passes_after(forecast, dimension, sample)
  match label {
    :unmeasured => false
    :passes => before and after
    :fixed => not before and after
    :granted => not after and has_grant(forecast, dimension, sample)
    :covered => not after and has_request(forecast, dimension, sample)
    :unsettled => not before and not is_settled(forecast, dimension, sample)
    :pushed_out => before and not is_settled(forecast, dimension, sample)
  }
}

table outcome_from(passed: Bool, will_pass: Bool, is_granted: Bool, is_requested: Bool) -> Outcome {
  true  | true  | _     | _     => :passes
  false | true  | _     | _     => :fixed
  _     | false | true  | _     => :granted
  _     | false | false | true  => :covered
  false | false | false | false => :unsettled
  true  | false | false | false => :pushed_out
}

pub fn sample_outcome(forecast: Forecast, dimension: Dimension, sample: Sample) -> Outcome {
  claim is_true_of(result, forecast, dimension, sample)

  passed = dimension.limits.accepts(sample.size)
  is_requested = forecast.is_requested(dimension, sample.cavity)
  is_granted = forecast.meets_grant(dimension, sample)
  outcome_from(passed, forecast.passes(dimension, sample), is_granted, is_requested)
}

// So the customer's copy has just the samples that are labeled "Concession".
pub proof fn covered_misses_have_the_label(
  forecast: Forecast,
  dimension: Dimension,
  sample: Sample,
) {
  claim if forecast.covered_misses(dimension) returns covered {
    covered.has(sample)
      == (dimension.samples.has(sample) and is_true_of(:covered, forecast, dimension, sample))
  }
}

// So no offer or suggestion leaves him anything more to do about a sample that was "Granted".
pub proof fn the_granted_stay_settled(
  dimension: Dimension,
  sample: Sample,
  before: Forecast,
  after: Forecast,
) {
  require dimension.samples.has(sample) and is_harmless([dimension], before, after)
  claim if sample_outcome(before, dimension, sample) == :granted {
    sample_outcome(after, dimension, sample) is :granted | :fixed | :passes
  }
}

// A dimension stands as its worst sample does.
pub fn outcome(forecast: Forecast, dimension: Dimension) -> Outcome {
  // "Fixed by plan" means that some sample failed, and that every one is in limits after the plan.
  spec all_passed = every it in dimension.samples { passed_trial(dimension, it) }
  spec all_will_pass = every it in dimension.samples { passes_after(forecast, dimension, it) }
  claim (result == :fixed) == (not all_passed and all_will_pass)
  claim (result == :passes) == (all_passed and all_will_pass and not dimension.samples.is_empty())
  claim (result == :unmeasured) == dimension.samples.is_empty()
  spec all_accepted = every it in dimension.samples {
    passes_after(forecast, dimension, it) or has_grant(forecast, dimension, it)
  }

  spec all_settled = every it in dimension.samples { is_settled(forecast, dimension, it) }
  claim (result == :granted) == (not all_will_pass and all_accepted)
  claim (result == :covered) == (not all_accepted and all_settled)
  claim (result == :pushed_out)
    == any it in dimension.samples { is_true_of(:pushed_out, forecast, dimension, it) }

  var worst = Outcome.unmeasured
  for at, sample in dimension.samples {
    // One sample that will fail is enough to take `worst` past "Fixed by plan".
    invariant (worst is :unmeasured | :passes | :fixed)
      == every it in dimension.samples[..at] { passes_after(forecast, dimension, it) }

    invariant (worst is :unmeasured | :passes)
      == every it in dimension.samples[..at] { is_true_of(:passes, forecast, dimension, it) }

    found = sample_outcome(forecast, dimension, sample)
    if Int(found) > Int(worst) { worst = found }
  }

  worst
}

// A line in the list of failing samples.
pub data Failure {
  id: Int,
  name: Text,
  sample: Sample,
  // As measured, so it's 0 for a sample that only the plan would push out.
  miss: Mm,
  // Whether its cavity's average is within the limits, and would have hidden it.
  has_good_average: Bool,
  forecast: Mm,
  outcome: Outcome,
}

// Whether `line` is this sample's, with the right figures and the right label.
spec fn describes(line: Failure, forecast: Forecast, dimension: Dimension, sample: Sample) -> Bool {
  over = max(0, sample.size.units - dimension.limits.upper.units)
  under = max(0, dimension.limits.lower.units - sample.size.units)
  average = dimension.average_in(sample.cavity) else return false
  line.id == dimension.id
    and line.name == dimension.name
    and line.sample == sample
    and line.miss.units == over - under
    and line.has_good_average == is_within(dimension, average)
    and line.forecast == forecast.size(dimension, sample)
    and is_true_of(line.outcome, forecast, dimension, sample)
}

fn failure(forecast: Forecast, dimension: Dimension, sample: Sample) -> Failure {
  claim describes(result, forecast, dimension, sample)

  average = dimension.average_in(sample.cavity) else panic("the sample's cavity has an average")
  Failure {
    id: dimension.id,
    name: dimension.name,
    sample,
    miss: dimension.limits.miss(sample.size),
    has_good_average: dimension.limits.accepts(average),
    forecast: forecast.size(dimension, sample),
    outcome: sample_outcome(forecast, dimension, sample),
  }
}

// Every sample that failed, whatever its average or the plan, and any that the plan would fail.
pub fn failures(dimensions: [Dimension], forecast: Forecast) -> List<Failure> {
  // SPEC.md's third rule: "Every failing sample stays listed, even when the average passes."
  claim every it in dimensions {
    every sample in it.samples {
      if sample.size < it.limits.lower or sample.size > it.limits.upper {
        any line in result { line.id == it.id and line.sample == sample }
      }
    }
  }

  claim every line in result { line.outcome != :passes }
  claim every it in dimensions {
    every sample in it.samples {
      if not passed_trial(it, sample) or not passes_after(forecast, it, sample) {
        any line in result { describes(line, forecast, it, sample) }
      }
    }
  }

  claim every line in result {
    any it in dimensions {
      any sample in it.samples { describes(line, forecast, it, sample) }
    }
  }

  // No sample has two lines, so a count of lines is a count of samples.
  claim every group: Group {
    lines_in(group, result) == samples_in(group, dimensions, forecast)
  }

  var lines = List<Failure>()
  for done, dimension in dimensions {
    // The lines so far count the dimensions that are done, and then part of this one.
    invariant every group: Group {
      lines_in(group, lines) == samples_in(group, dimensions[..done], forecast)
    }

    for at, sample in dimension.samples {
      invariant every group: Group {
        lines_in(group, lines)
          == samples_in(group, dimensions[..done], forecast)
            + dimension.samples[..at].count(it => is_in(group, forecast, dimension, it))
      }

      if sample_outcome(forecast, dimension, sample) != :passes {
        lines.push(failure(forecast, dimension, sample))
      }
    }
  }

  lines
}

// The samples that the page counts. One can be in several groups.
type Group = listed | failed | unsettled | covered | granted | pushed_out

spec fn is_in(group: Group, forecast: Forecast, dimension: Dimension, sample: Sample) -> Bool {
  before = passed_trial(dimension, sample)
  after = passes_after(forecast, dimension, sample)
  match group {
    :listed => not before or not after
    :failed => not before
    :unsettled => not is_settled(forecast, dimension, sample)
    :covered => not after and has_request(forecast, dimension, sample)
    :granted => not after and has_grant(forecast, dimension, sample)
    :pushed_out => before and not after
  }
}

spec fn samples_in(group: Group, dimensions: [Dimension], forecast: Forecast) -> Int {
  dimensions.sum(it => it.samples.count(sample => is_in(group, forecast, it, sample)))
}

fn lines_in(group: Group, lines: [Failure]) -> Int {
  lines.count(line => match group {
    :listed => true
    :failed => line.miss != 0
    :unsettled => line.outcome.needs_attention()
    :covered => line.outcome == :covered
    :granted => line.outcome == :granted
    :pushed_out => line.miss == 0
  })
}

// Counts of samples.
pub data Tally {
  measured: Int,
  failed: Int,
  unsettled: Int,
  covered: Int,
  granted: Int,
  pushed_out: Int,
}

// `pushed_out` counts every good sample that the plan would fail, even under a request or a grant.
pub fn tally(dimensions: [Dimension], lines: [Failure]) -> Tally {
  Tally {
    measured: dimensions.sum(it => it.samples.size),
    failed: lines_in(:failed, lines),
    unsettled: lines_in(:unsettled, lines),
    covered: lines_in(:covered, lines),
    granted: lines_in(:granted, lines),
    pushed_out: lines_in(:pushed_out, lines),
  }
}

// The tally is taken from the list, and comes out as it would from the samples themselves.
pub proof fn the_tally_counts_every_sample(dimensions: [Dimension], forecast: Forecast) {
  claim if failures(dimensions, forecast) returns lines
      and tally(dimensions, lines) returns counts {
    lines.size == samples_in(:listed, dimensions, forecast)
      and counts.measured == dimensions.sum(it => it.samples.size)
      and counts.failed == samples_in(:failed, dimensions, forecast)
      and counts.unsettled == samples_in(:unsettled, dimensions, forecast)
      and counts.covered == samples_in(:covered, dimensions, forecast)
      and counts.granted == samples_in(:granted, dimensions, forecast)
      and counts.pushed_out == samples_in(:pushed_out, dimensions, forecast)
  }
}
