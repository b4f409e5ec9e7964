// Every dimension at a glance. Picking one opens it on the bench.
import ../rules/review
import ../state
import ../words
import ./outcome_badge { OutcomeBadge }
import ./strip { Strip }

// In a narrow window the bench is below the list, where its change wouldn't be seen.
fn open(id: Int) {
  state.choose(id)
  if Window.matches_media("(max-width: 62rem)") { Window.scroll_to("bench") }
}

pub view DimensionList() {
  <ul class="dimensions" aria-label="Dimensions">
    for dimension in state.dimensions {
      <li>
        <button
          class="plain"
          aria-label="Work on {dimension.name}"
          aria-current={state.chosen?.id == some(dimension.id)}
          on.click={open(dimension.id)}
        >
          <span class="name">
            <b>{dimension.name}</b>
            <small class="muted number">{words.limits(dimension.limits)}</small>
          </span>
          <Strip dimension={dimension} samples={dimension.samples} forecast={state.forecast}/>
          <OutcomeBadge outcome={review.outcome(state.forecast, dimension)}/>
        </button>
      </li>
    }
  </ul>
}
