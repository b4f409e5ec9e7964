// One dimension, opened up: what's wrong with it, and what each correction would do.
import ../rules/dimension { Dimension }
import ../rules/shrinkage
import ../words
import ./cavity_chart { CavityChart }

pub view Bench(dimension: Dimension) {
  <article id="bench" class="card stack" aria-label={dimension.name}>
    <hgroup>
      <h2 class="row">
        {dimension.name}
        <span class="badge">{dimension.kind.label}</span>
        if dimension.is_critical { <span class="badge warning">"Critical"</span> }
      </h2>
      <p>
        "{words.limits(dimension.limits)} mm"
        if dimension.steel_name is some(name) { " · {name}" }
        if shrinkage.of_dimension(dimension) is some(own) { " · shrank {own}%" }
      </p>
    </hgroup>
    <CavityChart dimension={dimension}/>
  </article>
}
