// Tries a change of process, which scales every dimension in every cavity.
import ../rules/plan { ProcessChange }
import ../rules/process_search { packing_room }
import ../rules/units { Percent }
import ../state
import ../words

pub view Process() {
  live change = state.trial.plan.process
  live range = state.setup.process_range
  live outcome = if @change == 0 {
    "As it was at the trial"
  } else {
    "{words.packing(@change)}: shrinkage {state.forecast.shrinkage}% → {state.forecast.shrinkage + @change}%"
  }

  // The slider counts packing, so that to the right the parts get larger, as they do on the charts.
  fn pack(hundredths: Int) {
    setting = ProcessChange(Percent.units(-hundredths))
    state.change_plan(plan => plan.process = setting, slider: "process")
  }

  <div class="card process">
    <div class="ends"><b>"Process"</b><output class="number">{@outcome}</output></div>
    <input
      type="range"
      aria-label="Process"
      aria-valuetext={@outcome}
      min={-@range.units}
      max={packing_room(state.forecast, @range).units}
      disabled={@range == 0}
      value={-@change.units}
      on.input={pack(value)}
      on.change={state.end_drag()}
    />
    <div class="ends muted">
      <small>"Pack less, smaller parts"</small><small>"Pack harder, larger parts"</small>
    </div>
  </div>
}
