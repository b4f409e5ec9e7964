// The screen for the mold's details and the drawing's dimensions.
import fields
import icons { Icon }
import extra/data_table
import ../losses { losses }
import ../rules/dimension { Dimension }
import ../rules/trial { Setup, Trial }
import ../rules/units { Mm }
import ../state
import ../words
import ./dimension_form { DimensionForm }
import ./question
import ./setup_form { SetupForm }

data Row { id: Int, name: Text, kind: Text, lower: Mm, upper: Mm, steel: Text, links: Text }

pub Row is fields.Fields

const columns = [
  data_table.column("name", "Dimension"),
  data_table.column("kind", "Kind"),
  data_table.column("lower", "Lower limit"),
  data_table.column("upper", "Upper limit"),
  data_table.column("steel", "Its steel"),
  data_table.column("links", "Also moves with", width: 300, cell_class: "wrap"),
  data_table.actions_column("Actions", width: 96),
]

fn row_for(dimension: Dimension, trial: Trial) -> Row {
  links =
    dimension.links.filter_map(link => "{try trial.dimension(link.source)?.name} {link.share}%")
  Row {
    id: dimension.id,
    name: dimension.name,
    kind: if dimension.is_critical {
      "{dimension.kind.label}, critical"
    } else {
      dimension.kind.label
    },
    lower: dimension.limits.lower,
    upper: dimension.limits.upper,
    steel: dimension.steel_name else "None of its own",
    links: links.join(", "),
  }
}

type Form = setup | dimension(Dimension?)

pub view Drawing() {
  var open_form: Form? = none

  // Saving a form that was opened before another tab's change would undo that change.
  task close_stale_form {
    restart on state.trial

    @open_form = none
  }

  fn save_after_asking(changed: Trial) {
    lost = losses(state.trial, changed)
    title = "Drop {words.series(lost.map(it => it.what))}?"
    if lost.is_empty() or await question.confirm(title, lost.map(it => it.why).join(" "), "Drop") {
      state.save(changed)
      @open_form = none
    }
  }

  action save_setup(setup: Setup) {
    skip if running

    var changed = copy state.trial
    changed.set_setup(setup)
    await save_after_asking(changed)
  }

  action save_dimension(dimension: Dimension) {
    skip if running

    var changed = copy state.trial
    changed.define(dimension)
    await save_after_asking(changed)
  }

  <header>
    <hgroup><h1>{words.title(state.setup)}</h1><p>{words.subtitle(state.setup)}</p></hgroup>
    <button on.click={@open_form = :setup}>"Edit the trial"</button>
    <button class="primary" on.click={@open_form = :dimension(none)}>
      <Icon name={icons.plus}/>"Add a dimension"
    </button>
  </header>
  <DimensionTable on.edit={@open_form = :dimension(state.trial.dimension(value))}/>

  shown = @open_form else return

  match shown {
    :setup => <SetupForm
      title="Edit the trial"
      setup={state.setup}
      on.save={save_setup(value)}
      on.close={@open_form = none}
    />
    :dimension(editing) => <DimensionForm
      key={editing?.id else 0}
      editing={editing}
      on.save={save_dimension(value)}
      on.close={@open_form = none}
    />
  }
}

view DimensionTable(on.edit: Int) {
  live rows = state.dimensions.map(it => row_for(it, state.trial))
  live table = data_table.table(@rows, row => "{row.id}", columns, is_paged: false)

  action remove(id: Int, name: Text) {
    skip if running

    detail = "Its measurements, links, corrections and the customer’s answers go with it."
    if await question.confirm("Remove {name}?", detail, "Remove") {
      state.change(it => it.remove(id))
    }
  }

  <data_table.Table
    table={@table}
    label="The drawing’s dimensions"
    empty="Add each dimension that the drawing gives limits for."
  >
    view cell(row, field) {
      if field == "actions" {
        <button
          class="ghost icon small"
          aria-label="Edit {row.name}"
          data-tip="Edit"
          on.click={on.edit(row.id)}
        >
          <Icon name={icons.pencil}/>
        </button>
        <button
          class="ghost icon small"
          aria-label="Remove {row.name}"
          data-tip="Remove"
          on.click={remove(row.id, row.name)}
        >
          <Icon name={icons.trash_2}/>
        </button>
      } else {
        "{@table.cell_text(row, field)}"
      }
    }
  </data_table.Table>
}
