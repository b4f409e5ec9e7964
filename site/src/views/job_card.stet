// One job on the toolroom's sheet.
import ../rules/dimension { Dimension }
import ../rules/forecast { total_removal }
import ../rules/jobs { Job }
import ../rules/plan { Work, growth_from }
import ../state
import ../words
import ./paper_table { PaperTable }
import ./section { Section }
import ./term { Heading, Term }

pub view JobCard(job: Job) {
  dimension = state.trial.dimension(job.id) else return
  work = job.work()

  <li class="job">
    <div class="summary">
      <div>
        <h3>
          <span class={work.name}><Term heading={heading_for(work)}/>" {job.removal.abs()}"</span>
          " · {dimension.steel_name else ""}, {words.cavities(job.cavities, state.setup)}"
        </h3>
        <p>{instruction(job, dimension)}<Links job={job} dimension={dimension}/></p>
        <p class="muted">"The drawing asks for {words.limits(dimension.limits)}."</p>
      </div>
      <Section kind={dimension.kind} removal={job.removal}/>
    </div>
    <Sizes job={job} dimension={dimension}/>
  </li>
}

table heading_for(work: Work) -> Heading {
  :cut  => :cut
  :weld => :weld
}

fn instruction(job: Job, dimension: Dimension) -> Text {
  method = if job.work() == :cut { "Remove steel" } else { "Weld up and refinish" }
  direction = if growth_from(dimension.kind, job.removal) > 0 { "larger" } else { "smaller" }
  "{method}, to make {dimension.name} {direction}."
}

view Links(job: Job, dimension: Dimension) {
  followers = state.dimensions.filter(it => it.follows(job.id)).map(it => it.name)

  if not followers.is_empty() { " This also moves {words.series(followers)}." }
  if job.cavities.any(it => total_removal(state.trial.plan, dimension, it) != job.removal) {
    " The finished sizes include linked work from other jobs."
  }
}

view Sizes(job: Job, dimension: Dimension) {
  <PaperTable
    rows={job.sizes(dimension, state.forecast)}
    id_of={row => "{row.cavity}"}
    headings={[:cavity, :steel_now, :finish_to, :part_now, :part_expected]}
    label="Sizes for {dimension.name}"
  >
    view cell(text, field) {
      if text.is_empty() {
        "not measured"
      } else if field == "finish_to" {
        <b>{text}</b>
      } else {
        "{text}"
      }
    }
  </PaperTable>
}
