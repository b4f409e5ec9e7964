// What the customer is asked about one cavity, on its row of the chart.
import ../rules/dimension { Dimension }
import ../rules/fix { Request }
import ../state

pub view CavityConcession(dimension: Dimension, cavity: Int, can_ask: Bool) {
  live is_requested = state.forecast.is_conceded(dimension, cavity)

  // One button does both, so that it keeps the focus.
  fn ask_or_withdraw() {
    if @is_requested {
      state.change_plan(plan => plan.set_concession(dimension.id, [cavity], false))
    } else {
      state.take_fix(:concession(Request { id: dimension.id, cavities: [cavity] }))
    }
  }

  <div class="concession">
    if @is_requested { <span class="status warning">"Concession requested"</span> }
    if @is_requested or can_ask {
      <button
        class="link"
        aria-label={
          if @is_requested {
            "Withdraw the request for cavity {cavity}"
          } else {
            "Ask for a concession in cavity {cavity}"
          }
        }
        on.click={ask_or_withdraw()}
      >
        if @is_requested { "Withdraw" } else { "Ask for a concession" }
      </button>
    }
  </div>
}
