// The screen where misses are looked into and corrections are tried.
import icons { Icon }
import widgets/toasts
import ../rules/plan { Plan }
import ../screen
import ../state
import ../words
import ./bench { Bench }
import ./dimension_list { DimensionList }
import ./failure_table { FailureTable }
import ./no_dimensions { NoDimensions }
import ./process { Process }
import ./summary { Summary }
import ./warnings { Doubts, OddGaps }

fn suggest_plan() {
  claim state.take_suggested_plan.calls.size == 1
  claim never uses state.save except [state.take_suggested_plan]

  state.take_suggested_plan()
  left = state.tally.unsettled
  if left > 0 {
    toasts.show("No safe fix was found for {left.with_noun("sample", "samples")}.", kind: :warning)
  }
}

pub view Corrections() {
  <header>
    <hgroup>
      <h1>{words.title(state.setup)}</h1>
      <p>{words.subtitle(state.setup)}</p>
    </hgroup>
    <button
      class="ghost"
      disabled={state.trial.plan.is_empty()}
      on.click={state.change(it => it.set_plan(Plan {}))}
    >
      "Clear the plan"
    </button>
    if state.tally.unsettled == 0 and not state.trial.plan.is_empty() {
      <button class="primary" on.click={screen.show(:sheet)}>
        "See the sheet" <Icon name={icons.arrow_right}/>
      </button>
    } else {
      <button class="primary" disabled={state.tally.unsettled == 0} on.click={suggest_plan()}>
        <Icon name={icons.wand_sparkles}/>
        if state.trial.plan.is_empty() { "Suggest a plan" } else { "Suggest the rest" }
      </button>
    }
  </header>
  if state.dimensions.is_empty() { <NoDimensions/> } else { <Workspace/> }
}

view Workspace() {
  <Summary/>
  <Doubts>
    "A sample that’s far from its steel or from a limit points to a typing slip. Until it’s corrected, no steel work or concession that rests on it is offered. "
    <button class="link" on.click={screen.show(:measurements)}>"Check the readings"</button>
    if state.doubts.any(it => it.lower is not none or it.upper is not none) {
      " · " <button class="link" on.click={screen.show(:drawing)}>"Check the limits"</button>
    }
  </Doubts>
  <OddGaps>
    "A gap is a cavity’s steel size less its average. An odd one points to a typing slip or to poor cooling, and doesn’t change what’s offered. "
    <button class="link" on.click={screen.show(:measurements)}>"Check the steel sizes"</button>
  </OddGaps>
  <div class="workspace">
    <div class="stack"><DimensionList/><Process/></div>
    if state.chosen is some(dimension) { <Bench key={dimension.id} dimension={dimension}/> }
  </div>
  <section>
    <h2>"Failing samples"</h2>
    <p class="muted">
      "Each one stays on this list, even when its cavity’s average passes or the plan would fix it."
    </p>
    <FailureTable/>
  </section>
}
