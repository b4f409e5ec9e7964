// The dimensions that move with the one on the bench, and those that move it.
import icons { Icon }
import ../rules/dimension { Dimension }
import ../rules/review
import ../state
import ./outcome_badge { OutcomeBadge }
import ./strip { Strip }

pub view Links(dimension: Dimension) {
  for other in state.dimensions {
    if other.links.first_where(link => link.source == dimension.id) is some(link) {
      <Linked other={other} note="takes {link.share}% of this work"/>
    }
    if dimension.links.first_where(link => link.source == other.id) is some(link) {
      <Linked other={other} note="passes on {link.share}% of its work"/>
    }
  }
}

view Linked(other: Dimension, note: Str) {
  <div class="linked">
    <button class="link" on.click={state.choose(other.id)}>
      <Icon name={icons.link}/>
      {other.name}
    </button>
    <Strip dimension={other} samples={other.samples} forecast={state.forecast}/>
    <span class="standing">
      <OutcomeBadge outcome={review.outcome(state.forecast, other)}/>
      <small class="muted">{note}</small>
    </span>
  </div>
}
