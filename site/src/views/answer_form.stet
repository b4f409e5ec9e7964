// The form for what the customer said about some of a dimension's cavities.
import widgets/combobox
import widgets/dialog
import ../rules/dimension { Answer, Dimension, Limits }
import ../rules/units { Length }
import ../state
import ../words

type Verdict = granted | refused

fn option_for(cavity: Int) -> combobox.Option {
  combobox.Option { value: "{cavity}", label: "Cavity {cavity}" }
}

pub view AnswerForm(dimension: Dimension, first_cavities: List<Int>, on.close) {
  var cavities = copy first_cavities
  var search = ""
  var verdict = Verdict.granted
  var lower: Length? = Length.of(state.forecast.limits_needed(dimension, first_cavities).lower)
  var upper: Length? = Length.of(state.forecast.limits_needed(dimension, first_cavities).upper)
  var is_lower_typed = false
  var is_upper_typed = false
  var problem: Text? = none

  live needed = state.forecast.limits_needed(dimension, @cavities)
  live options = state.setup.cavity_numbers()
    .map(option_for)
    .filter(it => it.label.lower_ascii().contains(@search.lower_ascii()))
  live earlier = dimension.answer_groups().filter_map(((answer, answered)) => {
    chosen = answered.filter(cavity => @cavities.has(cavity))
    if chosen.is_empty() { return none }
    "{words.answer(answer)} in {words.cavities(chosen, state.setup)}."
  })

  // A limit follows the choice of cavities until he types it, even as the figure that it had.
  fn choose(chosen: List<combobox.Option>) {
    @cavities = chosen.filter_map(it => it.value.to_int()).sorted()
    if not @is_lower_typed { @lower = Length.of(@needed.lower) }
    if not @is_upper_typed { @upper = Length.of(@needed.upper) }
  }

  fn submit() {
    @problem = if @cavities.is_empty() {
      "Choose at least one cavity."
    } else if @verdict == :refused {
      return save(Answer.refused)
    } else if @lower is some(least)
        and @upper is some(most)
        and least < most
        and dimension.can_have(:granted(Limits { lower: least, upper: most })) {
      return save(Answer.granted(Limits { lower: least, upper: most }))
    } else {
      "Enter limits that take in the drawing’s, {words.limits(dimension.limits)}."
    }
  }

  fn save(answer: Answer?) {
    state.change(it => it.set_answer(dimension.id, @cavities, answer))
    on.close()
  }

  <dialog.AlertDialog aria-label="Customer’s answer" on.close={on.close()}>
    <form on.submit={submit()}>
      <h2>"The customer’s answer for {dimension.name}"</h2>
      <div class="stack" style.--gap="0.375rem">
        <label for="answered-cavities">"Cavities"</label>
        <combobox.MultiSelect
          id="answered-cavities"
          chosen={@cavities.map(option_for)}
          options={@options}
          on.search={@search = value}
          on.change={choose(value)}
        />
      </div>
      <label>
        "Answer"
        <select autofocus value={edit @verdict}>
          <option value="granted">"Granted"</option>
          <option value="refused">"Refused"</option>
        </select>
      </label>
      if @verdict == :granted {
        <div class="fields">
          <label>
            "Lower limit, mm"
            <input inputmode="decimal" value={edit @lower} on.input={@is_lower_typed = true}/>
          </label>
          <label>
            "Upper limit, mm"
            <input inputmode="decimal" value={edit @upper} on.input={@is_upper_typed = true}/>
          </label>
        </div>
      }
      if not @earlier.is_empty() {
        <p class="muted">"This replaces: {@earlier.join(" ")}"</p>
      }
      if @problem is some(message) { <p class="alert danger" role="alert">{message}</p> }
      <footer>
        if not @earlier.is_empty() {
          <button type="button" on.click={save(none)}>"Clear the answer"</button>
        }
        <button type="button" on.click={on.close()}>"Cancel"</button>
        <button class="primary">"Save"</button>
      </footer>
    </form>
  </dialog.AlertDialog>
}
