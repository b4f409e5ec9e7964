// The screen where misses are looked into and corrections are tried.
import ../state
import ../words
import ./bench { Bench }
import ./dimension_list { DimensionList }
import ./failure_table { FailureTable }
import ./summary { Summary }

pub view Corrections() {
  <header>
    <hgroup>
      <h1>{words.title(state.setup)}</h1>
      <p>{words.subtitle(state.setup)}</p>
    </hgroup>
  </header>
  <Summary/>
  <div class="workspace">
    <div class="stack"><DimensionList/></div>
    if state.chosen is some(dimension) { <Bench key={dimension.id} dimension={dimension}/> }
  </div>
  <section>
    <h2>"Failing samples"</h2>
    <p class="muted">
      "Each one stays on this list, even when its cavity’s average passes or the plan would fix it."
    </p>
    <FailureTable/>
  </section>
}
