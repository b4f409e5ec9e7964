// The instructions for the toolroom, laid out as they're printed.
import ../findings { loose_ends }
import ../rules/shrinkage
import ../state
import ../words
import ./failure_table { FailureTable }
import ./job_card { JobCard }
import ./paper { Paper, Signatures }
import ./term { Term }
import ./warnings { Doubts, OddGaps }

pub view Sheet() {
  live shrank = if shrinkage.of_part(state.dimensions) is some(estimate) {
    "{estimate}% (planned {state.setup.planned_shrinkage}%)"
  } else {
    "planned {state.setup.planned_shrinkage}%"
  }

  <Paper title={:sheet} shrinkage={@shrank}>
    <Doubts>
      <h2><Term heading={:doubts}/></h2>
      <p>
        "A sample that’s far from its steel or from a limit points to a typing slip. Any work or concession below that rests on one may be wrong."
      </p>
    </Doubts>
    <OddGaps>
      <h2><Term heading={:odd_gaps}/></h2>
      <p>
        "A gap is a cavity’s steel size less its average. An odd one points to a typing slip or to poor cooling. If a steel size is wrong, so is its “Finish to”."
      </p>
    </OddGaps>
    <Unsettled/>
    <ProcessChange/>
    <SteelWork/>
    <Requests/>
    <Grants/>
    <Refusals/>
    <Signatures headings={[:prepared, :approved, :toolmaker]}/>
    <h2><Term heading={:failures}/></h2>
    <FailureTable is_on_sheet={true}/>
  </Paper>
}

// Whoever holds the paper has to see what the plan leaves open, before any steel is touched.
view Unsettled() {
  live warnings = loose_ends(state.dimensions, state.forecast, state.setup)

  if not @warnings.is_empty() {
    <div class="unsettled">
      <h2><Term heading={:unsettled}/></h2>
      <ul>
        for i, warning in @warnings key i { <li>{warning}</li> }
      </ul>
    </div>
  }
}

view SteelWork() {
  <h2><Term heading={:steel_work}/></h2>
  if state.jobs.is_empty() {
    <p>"No steel work is planned."</p>
  } else {
    <p class="muted">
      "Sizes are in mm. Each depth is the total across the dimension, not per side."
    </p>
    <ol>
      for job in state.jobs key "{job.id} {job.removal}" { <JobCard job={job}/> }
    </ol>
  }
}

view ProcessChange() {
  change = state.trial.plan.process
  now = state.forecast.shrinkage

  <h2><Term heading={:process}/></h2>
  <p id="process">
    if change == 0 {
      "Run the next trial at the same settings."
    } else {
      "{words.packing(change)}, to take the shrinkage from {now}% to {now + change}%."
      if not state.jobs.is_empty() {
        " The steel work counts on this, so prove it on the press before any steel is touched."
      }
    }
  </p>
}

view Requests() {
  if not state.covered_dimensions.is_empty() {
    <h2><Term heading={:requests}/></h2>
    <ul id="concessions">
      for dimension in state.covered_dimensions {
        cavities = state.forecast.covered_cavities(dimension)
        needed = state.forecast.limits_needed(dimension, cavities)
        <li>
          <b>{dimension.name}</b>
          ", {words.cavities(cavities, state.setup)}: accept {words.span(needed)} in place of {words.limits(dimension.limits)}."
        </li>
      }
    </ul>
  }
}

view Grants() {
  live granted = state.dimensions.filter(it => it.answers.any((_, answer) => answer != :refused))

  if not @granted.is_empty() {
    <h2><Term heading={:grants}/></h2>
    <ul id="grants">
      for dimension in @granted {
        for i, (answer, cavities) in dimension.answer_groups() key i {
          :granted(limits) = answer else continue
          <li>
            <b>{dimension.name}</b>
            ", {words.cavities(cavities, state.setup)}: {words.limits(limits)} is accepted in place of {words.limits(dimension.limits)}."
          </li>
        }
      }
    </ul>
  }
}

view Refusals() {
  live refused = state.dimensions.filter(it => it.answers.any((_, answer) => answer == :refused))

  if not @refused.is_empty() {
    <h2><Term heading={:refusals}/></h2>
    <ul id="refusals">
      for dimension in @refused {
        cavities = dimension.answers.filter((_, answer) => answer == :refused).keys().sorted()
        <li>
          <b>{dimension.name}</b>
          ", {words.cavities(cavities, state.setup)}: has to be within {words.limits(dimension.limits)}."
        </li>
      }
    </ul>
  }
}
