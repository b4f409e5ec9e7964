// Puts each way to settle a miss into words, and the reason when it's closed.
import ./rules/dimension { Dimension }
import ./rules/fix { Advice, Fix, Obstacle, SteelWork }
import ./rules/forecast { Forecast }
import ./rules/plan { work_for }
import ./rules/process_search { left_to_grants }
import ./rules/trial { Trial }
import ./words

pub data Wording { title: Text, detail: Text }

pub fn wording(advice: Advice, target: Dimension, trial: Trial) -> Wording {
  match advice {
    :open(fix) => {
      forecast = trial.forecast()
      short = left_to_grants(fix, forecast, target)
      said = detail(fix, target, trial, forecast, not short.is_empty())
      Wording { title: title(fix), detail: said + shortfall(short, trial) }
    }
    :closed(obstacle) => closed_card(obstacle, trial)
  }
}

fn title(fix: Fix) -> Text {
  match fix {
    :steel(work) => match work_for(work.removal) {
      some(kind) => "{kind.label} {work.removal.abs()}"
      none => "Leave the steel alone"
    }
    :process(change) => if change == 0 { "Leave the process alone" } else { "Change the process" }
    :request(_) => "Ask for a concession"
  }
}

fn detail(fix: Fix, target: Dimension, trial: Trial, forecast: Forecast, is_short: Bool) -> Text {
  match fix {
    :steel(work) if work.is_weld() => "{place(work, trial)}. Adding steel is slow and costly."
    :steel(work) => "{place(work, trial)}."
    :process(change) if change == 0 and is_short => "Keep the trial’s own settings."
    :process(change) if change == 0 => "It passes at the trial’s own settings."
    :process(change) =>
      "{words.packing(change)}, for a shrinkage of {forecast.shrinkage + change}%."
    :request(request) => {
      needed = forecast.limits_needed(target, request.cavities)
      "The customer would have to accept {words.span(needed)} in {words.cavities(request.cavities, trial.setup)}."
    }
  }
}

fn shortfall(cavities: [Int], trial: Trial) -> Text {
  if cavities.is_empty() { return "" }
  " It reaches only the granted limits in {words.cavities(cavities, trial.setup)}."
}

fn place(work: SteelWork, trial: Trial) -> Text {
  "{steel_name(work.source, trial)}, in {words.cavities(work.cavities, trial.setup)}"
}

fn steel_name(source: Int, trial: Trial) -> Text {
  trial.dimension(source)?.steel_name else panic("only a dimension’s own steel is worked")
}

fn closed_card(obstacle: Obstacle, trial: Trial) -> Wording {
  setup = trial.setup
  (heading, reason): (Text, Text) = match obstacle {
    :harms(:steel(work), name) => (
      closed_steel_title(work),
      "{place(work, trial)}: enough to settle this would leave {name} out of limits.",
    )
    :harms(_, name) => ("No process change", "It would leave {name} out of limits.")
    :unmeasured(work, name, cavity) =>
      (closed_steel_title(work), "{name} would move too, so measure it in cavity {cavity} first.")
    :scatter(cavities) => (
      "No steel size fits",
      "The shots from {words.cavities(cavities, setup)} vary too much. Steady the process first.",
    )
    :too_deep(cavities) => (
      "No steel size fits",
      "The miss in {words.cavities(cavities, setup)} is too large to correct. Check the numbers.",
    )
    :no_steel => ("No steel to work on", "Give it steel of its own, or a link, on the drawing.")
    :doubtful_steel(hold) => (
      "No cut or weld",
      "{steel_name(hold.source, trial)}: work here would move {hold.name}, which is doubtful in {words.cavities(hold.cavities, setup)}. Check its readings first.",
    )
    :beyond_process => (
      "No process change",
      "Nothing within ±{setup.process_range}% of shrinkage brings every sample in.",
    )
    :critical => ("No concession", "This dimension is critical.")
    :answered(cavities) => (
      "No concession",
      "The customer has answered for {words.cavities(cavities, setup)}. Clear the answer to ask again.",
    )
    :doubtful_limits(cavities) => (
      "No concession",
      "This dimension is doubtful in {words.cavities(cavities, setup)}, so check its readings first.",
    )
  }

  Wording { title: heading, detail: reason }
}

fn closed_steel_title(work: SteelWork) -> Text {
  if work.is_weld() { "No weld" } else { "No cut" }
}
