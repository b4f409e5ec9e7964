// A chart of samples against their limits.
import ../rules/dimension { Dimension, Limits, Sample }
import ../rules/forecast { Forecast }
import ../scale { Scale }

// A dot is where the plan would put a sample, and a ring is where it was measured.
pub view Strip(
  dimension: Dimension,
  samples: [Sample],
  forecast: Forecast,
  granted: Limits? = none,
) {
  live scale = Scale(dimension)
  live lower = @scale.percent(dimension.limits.lower)
  live upper = @scale.percent(dimension.limits.upper)

  <div class="strip" aria-hidden="true">
    if granted is some(limits) {
      (left, right) = (@scale.percent(limits.lower), @scale.percent(limits.upper))
      <span
        class="grant"
        style.left="{left.round_to(1)}%"
        style.width="{(right - left).round_to(1)}%"
      ></span>
    }
    <span
      class="band"
      style.left="{@lower.round_to(1)}%"
      style.width="{(@upper - @lower).round_to(1)}%"
    ></span>
    for i, sample in samples key i {
      size = forecast.size(dimension, sample)
      // The samples are staggered, so that equal ones don't hide each other.
      top = 100 * (i + 2) / (samples.size + 3)
      if size != sample.size {
        <span
          class="ring"
          style.left="{@scale.percent(sample.size).round_to(1)}%"
          style.top="{top}%"
        ></span>
      }
      <span
        class="dot"
        class.out={not dimension.limits.accepts(size)}
        class.granted={forecast.meets_grant(dimension, sample)}
        style.left="{@scale.percent(size).round_to(1)}%"
        style.top="{top}%"
      ></span>
    }
  </div>
}
