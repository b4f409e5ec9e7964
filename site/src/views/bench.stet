// One dimension, opened up: what's wrong with it, and what each correction would do.
import ../findings { findings }
import ../rules/dimension { Dimension }
import ../rules/forecast { total_removal }
import ../rules/shrinkage
import ../state
import ../words
import ./answer_form { AnswerForm }
import ./cavity_chart { CavityChart }
import ./links { Links }
import ./section { Section }
import ./ways { Ways }

pub view Bench(dimension: Dimension) {
  // The cavities that the form for an answer was opened for.
  var answering: List<Int>? = none

  live removals = state.setup.cavity_numbers()
    .map(cavity => { total_removal(state.trial.plan, dimension, cavity) })

  // An answer that was begun before another tab's change may be about other limits.
  task close_stale_form {
    restart on state.trial

    @answering = none
  }

  <article id="bench" class="card stack" aria-label={dimension.name}>
    <div class="top">
      <div>
        <Title dimension={dimension}/>
        <p class="findings">{findings(dimension, state.setup).join(" ")}</p>
      </div>
      <Section kind={dimension.kind} removal={@removals.max_by(depth => depth.abs()) else 0}/>
    </div>
    <div class="lanes">
      <CavityChart dimension={dimension} on.answer={@answering = value}/>
      <Links dimension={dimension}/>
    </div>
    <Hint dimension={dimension}/>
    <Ways dimension={dimension} on.answer={@answering = value}/>
  </article>
  if @answering is some(cavities) {
    <AnswerForm dimension={dimension} first_cavities={cavities} on.close={@answering = none}/>
  }
}

view Title(dimension: Dimension) {
  <hgroup>
    <h2 class="row">
      {dimension.name}
      <span class="badge">{dimension.kind.label}</span>
      if dimension.is_critical { <span class="badge warning">"Critical"</span> }
    </h2>
    <p>
      "{words.limits(dimension.limits)} mm"
      if dimension.steel_name is some(name) { " · {name}" }
      if shrinkage.of_dimension(dimension) is some(own) { " · shrank {own}%" }
    </p>
  </hgroup>
}

view Hint(dimension: Dimension) {
  <small class="hint muted">
    if not dimension.has_own_steel() {
      "This has no steel of its own, so it’s corrected through the dimensions that it’s linked to. "
    } else if dimension.kind == :outer {
      "Drag right to " <b class="cut">"cut"</b> " and enlarge it, or left to "
      <b class="weld">"weld"</b> " and shrink it. "
    } else {
      "Drag left to " <b class="cut">"cut"</b> " and shrink the hole, or right to "
      <b class="weld">"weld"</b> " and enlarge it. "
    }
    "Rings mark where samples were measured."
  </small>
}
