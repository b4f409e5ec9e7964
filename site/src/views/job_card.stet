// One job on the toolroom's sheet.
import extra/data_table
import ../rules/dimension { Dimension }
import ../rules/forecast { total_removal }
import ../rules/jobs { Job }
import ../rules/plan { growth_from }
import ../state
import ../words
import ./long_table { LongTable }
import ./section { Section }
import ./term { Heading, Term }

// Each of these is named as its field of CavitySizes is.
const headings: List<Heading> = [:cavity, :steel_now, :finish_to, :part_now, :part_expected]

pub view JobCard(job: Job) {
  dimension = state.trial.dimension(job.id) else return
  work: Heading = if job.removal > 0 { :cut } else { :weld }

  <li class="job">
    <div class="summary">
      <div>
        <h3>
          <span class={work.name}><Term heading={work}/>" {job.removal.abs()}"</span>
          " · {dimension.steel_name else ""}, {words.cavities(job.cavities, state.setup)}"
        </h3>
        <p>{instruction(job, dimension)}<Links job={job} dimension={dimension}/></p>
        <p class="muted">"The drawing asks for {words.limits(dimension.limits)}."</p>
      </div>
      <Section kind={dimension.kind} removal={job.removal}/>
    </div>
    <Sizes job={job} dimension={dimension}/>
  </li>
}

fn instruction(job: Job, dimension: Dimension) -> Text {
  method = if job.removal > 0 { "Remove steel" } else { "Weld up and refinish" }
  direction = if growth_from(dimension.kind, job.removal) > 0 { "larger" } else { "smaller" }
  "{method}, to make {dimension.name} {direction}."
}

view Links(job: Job, dimension: Dimension) {
  followers = state.dimensions.filter(it => it.follows(job.id)).map(it => it.name)

  if not followers.is_empty() { " This also moves {words.series(followers)}." }
  if job.cavities.any(it => total_removal(state.trial.plan, dimension, it) != job.removal) {
    " The finished sizes include linked work from other jobs."
  }
}

view Sizes(job: Job, dimension: Dimension) {
  live columns = headings.map(it => {
    data_table.column(it.name, term.label(it, term.shows_chinese), sortable: false)
  })

  live rows = job.sizes(dimension, state.forecast)
  live table = data_table.table(@rows, row => "{row.cavity}", @columns, is_paged: false)

  <LongTable table={@table} label="Sizes for {dimension.name}" is_on_sheet={true}>
    view cell(row, field) {
      text = @table.cell_text(row, field)
      if text.is_empty() {
        "not measured"
      } else if field == "finish_to" {
        <b>{text}</b>
      } else {
        "{text}"
      }
    }
  </LongTable>
}
