// The requests alone, laid out as they're printed for the customer. No steel is mentioned.
import fields
import ../rules/dimension { Dimension }
import ../rules/units { Mm }
import ../state
import ../words
import ./paper { Paper, Signatures }
import ./paper_table { PaperTable }
import ./term { Term }

data Row { cavity: Int, shot: Int, measured: Mm, expected: Mm }

pub Row is fields.Fields

pub view CustomerCopy() {
  <DoubtfulRequests/>
  <Paper title={:customer_copy} can_print={not state.covered_dimensions.is_empty()}>
    if state.covered_dimensions.is_empty() {
      <p>"There’s nothing to ask the customer."</p>
    } else {
      <p class="muted">
        "Sizes are in mm. A sample’s expected size is what it should measure at the next trial."
      </p>
      for dimension in state.covered_dimensions { <Request dimension={dimension}/> }
      <Signatures headings={[:prepared, :signature, :date]}/>
    }
  </Paper>
}

// This is for the mold maker, so it's above the paper and isn't printed.
view DoubtfulRequests() {
  live doubtful = state.covered_dimensions.filter_map(dimension => {
    cavities = state.forecast.covered_cavities(dimension)
      .filter(cavity => state.doubts.any(it => it.id == dimension.id and it.cavity == cavity))
    if cavities.is_empty() { return none }
    "{dimension.name} is doubtful in {words.cavities(cavities, state.setup)}."
  })

  if not @doubtful.is_empty() {
    <p class="alert danger">"{@doubtful.join(" ")} Check the readings before you send this."</p>
  }
}

view Request(dimension: Dimension) {
  live cavities = state.forecast.covered_cavities(dimension)
  live needed = state.forecast.limits_needed(dimension, @cavities)

  <h2>{dimension.name}</h2>
  <dl class="request">
    <div>
      <dt><Term heading={:cavities}/></dt>
      <dd>{words.series(@cavities.map(it => "{it}"))}</dd>
    </div>
    <div><dt><Term heading={:drawing_limits}/></dt><dd>{words.limits(dimension.limits)}</dd></div>
    <div><dt><Term heading={:limits_needed}/></dt><dd>{words.span(@needed)}</dd></div>
  </dl>
  <Samples dimension={dimension}/>
  <div class="answer">
    <b><Term heading={:answer}/></b>
    <div>
      <span class="choice"><Term heading={:granted}/></span>
      <span><Term heading={:cavities}/><span class="blank"></span></span>
      <span><span class="blank"></span>" –"<span class="blank"></span>" mm"</span>
    </div>
    <div>
      <span class="choice"><Term heading={:refused}/></span>
      <span><Term heading={:cavities}/><span class="blank"></span></span>
    </div>
  </div>
}

view Samples(dimension: Dimension) {
  live rows = state.forecast.covered_misses(dimension).map(it => Row {
    cavity: it.cavity,
    shot: it.shot,
    measured: it.size,
    expected: state.forecast.size(dimension, it),
  })

  <PaperTable
    rows={@rows}
    id_of={row => "{row.cavity}-{row.shot}"}
    headings={[:cavity, :shot, :measured, :expected]}
    label="Samples of {dimension.name}"
    column_width={72}
    class="covered"
  >
    view cell(text, _) { <span>{text}</span> }
  </PaperTable>
}
