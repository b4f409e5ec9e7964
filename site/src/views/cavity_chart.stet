// A dimension's samples, cavity by cavity, with a slider under each for trying a correction.
import widgets/toasts
import ../rules/diagnosis { diagnose }
import ../rules/dimension { Dimension }
import ../rules/doubt { doubtful_cavities }
import ../rules/forecast { Forecast }
import ../rules/plan { Removal, deepest, growth_from, removal_for }
import ../rules/requests { cavities_to_offer }
import ../rules/units { Mm }
import ../scale { Scale }
import ../state
import ../words
import ./cavity_concession { AllConcessions, CavityConcession }
import ./strip { Strip }
import ./work_badge { WorkBadge }

pub view CavityChart(dimension: Dimension, on.answer: List<Int>) {
  live found = diagnose(dimension)
  live notable = (@found?.local_errors() else []).map(it => it.cavity)
  live doubtful = doubtful_cavities(dimension)
  live offered = cavities_to_offer(state.forecast, dimension)

  <div class="chart">
    <Heading dimension={dimension}/>
    if state.setup.cavities > 1 {
      <Lane
        label="All cavities"
        dimension={dimension}
        cavities={state.setup.cavity_numbers()}
        error={@found?.common}
        error_kind="common"
        is_notable={@found?.has_common_error() else false}
        is_doubtful={@found is none and not @doubtful.is_empty()}
      >
        if not dimension.is_critical {
          <AllConcessions on.answer={on.answer(state.setup.cavity_numbers())}/>
        }
      </Lane>
    }
    for cavity in state.setup.cavity_numbers() {
      <Lane
        label="Cavity {cavity}"
        dimension={dimension}
        cavities={[cavity]}
        error={@found?.cavities.first_where(it => it.cavity == cavity)?.local}
        error_kind="local"
        is_notable={@notable.has(cavity)}
        is_doubtful={@doubtful.has(cavity)}
      >
        if not dimension.is_critical {
          <CavityConcession
            dimension={dimension}
            cavity={cavity}
            can_ask={@offered.has(cavity)}
            on.answer={on.answer([cavity])}
          />
        }
      </Lane>
    }
  </div>
}

view Heading(dimension: Dimension) {
  live scale = Scale(dimension)

  <div class="lane heading muted">
    <span class="who">"Error, mm"</span>
    <div class="axis number">
      <span style.right="{(100.0 - @scale.percent(dimension.limits.lower)).round_to(1)}%">
        "{dimension.limits.lower}"
      </span>
      <span style.left="{@scale.percent(dimension.limits.upper).round_to(1)}%">
        "{dimension.limits.upper}"
      </span>
    </div>
    if dimension.has_own_steel() { <span class="entry">"Steel size change"</span> }
  </div>
}

view Lane(
  label: Str,
  dimension: Dimension,
  cavities: List<Int>,
  error: Mm?,
  error_kind: Str,
  is_notable: Bool,
  is_doubtful: Bool,
  children: view(),
) {
  live samples = dimension.samples.filter(sample => cavities.has(sample.cavity))
  live removal = state.trial.plan.shared_removal(dimension.id, cavities)
  live growth = @removal.map(depth => growth_from(dimension.kind, depth))

  fn resize(growth: Mm, slider: Text? = none) {
    depth = Removal.of(removal_for(dimension.kind, growth)) else {
      toasts.show("A correction can be at most {deepest} mm.", kind: :warning)
      return
    }

    state.change_plan(plan => plan.set_removal(dimension.id, cavities, depth), slider: slider)
  }

  <div class="lane" class.all={cavities.size > 1}>
    <span class="who">
      <b>{label}</b>
      <small class="number error" class.notable={is_notable} class.doubtful={is_doubtful}>
        if error is some(amount) {
          "{words.signed(amount)} {error_kind}"
        } else if is_doubtful {
          "doubtful"
        } else {
          "not measured"
        }
      </small>
    </span>
    <div class="plot">
      <Strip
        dimension={dimension}
        samples={@samples}
        forecast={state.forecast}
        granted={if cavities is [cavity] { dimension.grant_in(cavity) } else { none }}
      />
      if dimension.has_own_steel() {
        <Slider
          label="Drag {label}"
          dimension={dimension}
          cavities={cavities}
          growth={@growth else 0}
          on.move={resize(value, slider: "{dimension.id} {label}")}
        />
      }
    </div>
    if dimension.has_own_steel() {
      <span class="entry">
        <input
          class="number"
          aria-label="Steel size change for {label}"
          placeholder="mixed"
          value={@growth}
          on.change={resize(value else 0)}
        />
        <span class="work"><WorkBadge removal={@removal else 0}/></span>
      </span>
    }
    children()
  </div>
}

// The slider shares the chart's scale, so its thumb sits under the samples and seems to carry them.
view Slider(label: Str, dimension: Dimension, cavities: List<Int>, growth: Mm, on.move: Mm) {
  live scale = Scale(dimension)
  live start = resting_size(state.forecast, dimension, cavities)

  <input
    type="range"
    class="grows-by-{dimension.kind.name}"
    aria-label={label}
    aria-valuetext="{words.signed(growth)} mm"
    style.--start="{@scale.percent(@start).round_to(1)}%"
    min={(@scale.middle - @scale.reach - @start).clamp(-deepest, 0).units}
    max={(@scale.middle + @scale.reach - @start).clamp(0, deepest).units}
    value={growth.units}
    on.input={on.move(Mm.units(value))}
    on.change={state.end_drag()}
  />
}

// Where these cavities' parts would be, under the rest of the plan, if this steel were left alone.
fn resting_size(forecast: Forecast, dimension: Dimension, cavities: [Int]) -> Mm {
  var untouched = copy forecast
  untouched.plan.clear_steel(dimension.id)
  averages = cavities.filter_map(cavity => {
    untouched.moved(dimension, cavity, try dimension.average_in(cavity))
  })

  units.median(averages) else dimension.limits.middle()
}
