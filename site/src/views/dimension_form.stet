// The form for what the drawing says about one dimension.
import unicode
import widgets/dialog
import ../rules/dimension { Dimension, Kind, Limits, Link, Share }
import ../rules/units { Length }
import ../state

// `editing` is none for a new dimension.
pub view DimensionForm(editing: Dimension?, on.save: Dimension, on.close) {
  var name = editing?.name else ""
  var kind = editing?.kind else Kind.outer
  var lower: Length? = editing?.limits.lower
  var upper: Length? = editing?.limits.upper
  var has_own_steel = editing?.has_own_steel() else true
  var steel_name = editing?.steel_name else ""
  var is_critical = editing?.is_critical else false
  var links = editing?.links else List<Link>()
  var problem: Text? = none

  live others = state.dimensions.filter(it => some(it.id) != editing?.id)

  fn submit() {
    @problem = if @name.is_blank() {
      "Give the dimension a name."
    } else if @others.any(it => unicode.name_key(it.name) == unicode.name_key(@name)) {
      "Another dimension has that name."
    } else if @lower is some(least) and @upper is some(most) and least < most {
      return save(Limits { lower: least, upper: most })
    } else {
      "Enter both limits, with the lower one below the upper."
    }
  }

  fn save(limits: Limits) {
    tidy_name = unicode.trim(@name)
    steel = if @steel_name.is_blank() { "{tidy_name} steel" } else { unicode.trim(@steel_name) }
    dimension = Dimension {
      id: editing?.id else state.trial.unused_id(),
      name: tidy_name,
      kind: @kind,
      limits,
      steel_name: if @has_own_steel { steel } else { none },
      is_critical: @is_critical,
      links: @links,
    }

    on.save(dimension)
  }

  <dialog.AlertDialog aria-label="Dimension" on.close={on.close()}>
    <form on.submit={submit()}>
      <h2>
        if editing is some(it) { "Edit {it.name}" } else { "Add a dimension" }
      </h2>
      <div class="fields">
        <label>"Name" <input value={edit @name}/></label>
        <label>
          "Kind"
          <select value={edit @kind}>
            <option value="outer">"Outer: a length, boss or wall"</option>
            <option value="hole">"Hole: a bore, slot or pocket"</option>
          </select>
        </label>
        <label>"Lower limit, mm" <input inputmode="decimal" value={edit @lower}/></label>
        <label>"Upper limit, mm" <input inputmode="decimal" value={edit @upper}/></label>
      </div>
      <label>
        <input type="checkbox" checked={edit @is_critical}/>"Critical, so no concession"
      </label>
      <label><input type="checkbox" checked={edit @has_own_steel}/>"It has steel of its own"</label>
      if @has_own_steel {
        <label>"Name of the steel" <input placeholder="Core pin" value={edit @steel_name}/></label>
      }
      <LinkFields sources={@others.filter(it => it.has_own_steel())} links={edit @links}/>
      if @problem is some(message) { <p class="alert danger" role="alert">{message}</p> }
      <footer>
        <button type="button" on.click={on.close()}>"Cancel"</button>
        <button class="primary">"Save"</button>
      </footer>
    </form>
  </dialog.AlertDialog>
}

view LinkFields(sources: List<Dimension>, edit links: List<Link>) {
  fn set_linked(source: Int, is_linked: Bool) {
    @links.retain(link => link.source != source)
    if is_linked { @links.push(Link { source, share: 100 }) }
  }

  if not sources.is_empty() {
    <fieldset class="links">
      <legend>"It also moves with the steel of"</legend>
      <small class="muted">
        "A wall takes 50% of a cut across a diameter, and a floor takes 100% of a cut in the height."
      </small>
      for source in sources {
        at = @links.find_where(link => link.source == source.id)
        <div class="row">
          <label>
            <input
              type="checkbox"
              checked={at is not none}
              on.change={set_linked(source.id, checked)}
            />
            {source.name}
          </label>
          if at is some(index) {
            <span class="input end">
              <input
                aria-label="Share of {source.name}"
                inputmode="numeric"
                required
                value={edit @links[index].share}
              />
              <span>"%"</span>
            </span>
          }
        </div>
      }
    </fieldset>
  }
}
