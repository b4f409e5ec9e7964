// What the customer is asked about one cavity, or has answered, on its row of the chart.
import ../rules/dimension { Dimension }
import ../rules/fix { Request }
import ../state
import ../words

pub view CavityConcession(dimension: Dimension, cavity: Int, can_ask: Bool, on.answer) {
  live answer = dimension.answers.get(cavity)
  live is_requested = state.forecast.is_requested(dimension, cavity)

  // One button does both, so that it keeps the focus.
  fn ask_or_withdraw() {
    if @is_requested {
      state.change_plan(plan => plan.set_request(dimension.id, [cavity], false))
    } else {
      state.take_fix(:request(Request { id: dimension.id, cavities: [cavity] }))
    }
  }

  <div class="concession">
    if @answer is some(given) {
      <span class="status" class.danger={given == :refused} class.primary={given != :refused}>
        {words.answer(given)}
      </span>
      <button
        class="link"
        aria-label="Clear the answer for cavity {cavity}"
        on.click={state.change(it => it.set_answer(dimension.id, [cavity], none))}
      >
        "Clear"
      </button>
    }
    if @is_requested { <span class="status warning">"Concession requested"</span> }
    if @is_requested or can_ask {
      <button
        class="link"
        aria-label={
          if @is_requested {
            "Withdraw the request for cavity {cavity}"
          } else {
            "Ask for a concession in cavity {cavity}"
          }
        }
        on.click={ask_or_withdraw()}
      >
        if @is_requested { "Withdraw" } else { "Ask for a concession" }
      </button>
    }
    <button
      class="link answer"
      aria-label="Customer’s answer for cavity {cavity}"
      on.click={on.answer()}
    >
      "Customer’s answer"
    </button>
  </div>
}

pub view AllConcessions(on.answer) {
  <div class="concession">
    <button
      class="link answer"
      aria-label="Customer’s answer for all cavities"
      on.click={on.answer()}
    >
      "Customer’s answer"
    </button>
  </div>
}
