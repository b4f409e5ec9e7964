// The instructions for the toolroom, laid out as they're printed.
import ../findings { loose_ends }
import ../rules/dimension { Dimension }
import ../rules/forecast { Forecast }
import ../rules/shrinkage
import ../state
import ../words
import ./failure_table { FailureTable }
import ./job_card { JobCard }
import ./paper { Paper, Signatures }
import ./term { Heading, Term }
import ./warnings { Doubts, OddGaps }

pub view Sheet() {
  live shrank = if shrinkage.of_part(state.dimensions) is some(estimate) {
    "{estimate}% (planned {state.setup.planned_shrinkage}%)"
  } else {
    "planned {state.setup.planned_shrinkage}%"
  }

  <Paper title={:sheet} shrinkage={@shrank}>
    <Doubts>
      <h2><Term heading={:doubts}/></h2>
      <p>
        "A sample that’s far from its steel or from a limit points to a typing slip. Any work or concession below that rests on one may be wrong."
      </p>
    </Doubts>
    <OddGaps>
      <h2><Term heading={:odd_gaps}/></h2>
      <p>
        "A gap is a cavity’s steel size less its average. An odd one points to a typing slip or to poor cooling. If a steel size is wrong, so is its “Finish to”."
      </p>
    </OddGaps>
    <Unsettled/>
    <ProcessChange/>
    <SteelWork/>
    <Concessions/>
    <Signatures headings={[:prepared, :approved, :toolmaker]}/>
    <h2><Term heading={:failures}/></h2>
    <FailureTable is_on_sheet={true}/>
  </Paper>
}

// Whoever holds the paper has to see what the plan leaves open, before any steel is touched.
view Unsettled() {
  live warnings = loose_ends(state.dimensions, state.forecast, state.setup)

  if not @warnings.is_empty() {
    <div class="unsettled">
      <h2><Term heading={:unsettled}/></h2>
      <ul>
        for i, warning in @warnings key i { <li>{warning}</li> }
      </ul>
    </div>
  }
}

view SteelWork() {
  <h2><Term heading={:steel_work}/></h2>
  if state.jobs.is_empty() {
    <p>"No steel work is planned."</p>
  } else {
    <p class="muted">
      "Sizes are in mm. Each depth is the total across the dimension, not per side."
    </p>
    <ol>
      for job in state.jobs key "{job.id} {job.removal}" { <JobCard job={job}/> }
    </ol>
  }
}

view ProcessChange() {
  change = state.trial.plan.process
  now = state.forecast.shrinkage

  <h2><Term heading={:process}/></h2>
  <p id="process">
    if change == 0 {
      "Run the next trial at the same settings."
    } else {
      "{words.packing(change)}, to take the shrinkage from {now}% to {now + change}%."
      if not state.jobs.is_empty() {
        " The steel work counts on this, so prove it on the press before any steel is touched."
      }
    }
  </p>
}

// What's asked or answered for some of a dimension's cavities, and the list that it goes in.
data Line { heading: Heading, name: Text, cavities: List<Int>, terms: Text }

view Concessions() {
  live lines = state.covered_dimensions.map(it => request_line(it, state.forecast))
    + state.dimensions.flat_map(answer_lines)

  <LinesUnder heading={:requests} lines={@lines} id="concessions"/>
  <LinesUnder heading={:grants} lines={@lines} id="grants"/>
  <LinesUnder heading={:refusals} lines={@lines} id="refusals"/>
}

view LinesUnder(heading: Heading, lines: [Line], ...ul) {
  live own = lines.filter(it => it.heading == heading)

  if not @own.is_empty() {
    <h2><Term heading={heading}/></h2>
    <ul ...>
      for i, line in @own key i {
        <li><b>{line.name}</b> ", {words.cavities(line.cavities, state.setup)}: {line.terms}."</li>
      }
    </ul>
  }
}

fn request_line(dimension: Dimension, forecast: Forecast) -> Line {
  cavities = forecast.covered_cavities(dimension)
  needed = forecast.limits_needed(dimension, cavities)
  terms = "accept {words.span(needed)} in place of {words.limits(dimension.limits)}"
  Line { heading: :requests, name: dimension.name, cavities, terms }
}

fn answer_lines(dimension: Dimension) -> List<Line> {
  drawn = words.limits(dimension.limits)
  dimension.answer_groups().map(((answer, cavities)) => {
    (heading, terms): (Heading, Text) = match answer {
      :granted(limits) => (:grants, "{words.limits(limits)} is accepted in place of {drawn}")
      :refused => (:refusals, "has to be within {drawn}")
    }

    Line { heading, name: dimension.name, cavities, terms }
  })
}
