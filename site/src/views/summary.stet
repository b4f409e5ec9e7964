// The few figures that say how the trial stands.
import ../rules/shrinkage
import ../state

pub view Summary() {
  <dl class="stats">
    <AtTheTrial/>
    <AfterThePlan/>
    <SteelWork/>
    <Shrinkage/>
  </dl>
}

view AtTheTrial() {
  live failing = state.dimensions.count(it => not it.failing_samples().is_empty())

  <div id="at-the-trial">
    <dt>"Failed at the trial"</dt>
    <dd>"{state.tally.failed} of {state.tally.measured}"</dd>
    <dd>"samples, in {@failing.with_noun("dimension", "dimensions")}"</dd>
  </div>
}

view AfterThePlan() {
  live tally = state.tally
  live also_granted: Text = if @tally.granted > 0 { ", {@tally.granted} granted" } else { "" }

  <div id="after-the-plan">
    <dt>"Still unsettled"</dt>
    <dd
      class.danger={@tally.unsettled > 0}
      class.success={@tally.unsettled == 0 and @tally.measured > 0}
    >
      "{@tally.unsettled}"
    </dd>
    // It's all on one line, so that the chart below holds still during a drag.
    if @tally.pushed_out > 0 {
      <dd class="danger">
        "the plan fails {@tally.pushed_out.with_noun("good sample", "good samples")}{@also_granted}"
      </dd>
    } else if @tally.covered > 0 {
      <dd>"and {@tally.covered} under concession{@also_granted}"</dd>
    } else if @tally.granted > 0 {
      <dd>"and {@tally.granted} granted"</dd>
    } else {
      <dd>"after the plan so far"</dd>
    }
  </div>
}

view SteelWork() {
  live cuts = state.jobs.count(job => job.work() == :cut)
  live welds = state.jobs.count(job => job.work() == :weld)

  <div id="steel-work">
    <dt>"Steel work"</dt>
    <dd>
      "{@cuts.with_noun("cut", "cuts")}, "
      <span class.weld={@welds > 0}>{@welds.with_noun("weld", "welds")}</span>
    </dd>
    <dd>
      if @welds == 0 { "no steel to add" } else { "welding is slow and costly" }
    </dd>
  </div>
}

view Shrinkage() {
  <div id="shrinkage">
    <dt>"Shrinkage"</dt>
    if shrinkage.of_part(state.dimensions) is some(estimate) {
      <dd>"{estimate}%"</dd>
      <dd>"the steel was sized for {state.setup.planned_shrinkage}%"</dd>
    } else {
      <dd>"No estimate"</dd>
      <dd>"using the planned {state.setup.planned_shrinkage}%"</dd>
    }
  </div>
}
