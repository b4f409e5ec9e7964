// Places sizes along a chart. The middle of the limits is always in the middle of it.
import ./rules/dimension { Dimension }
import ./rules/units { Mm }

pub data Scale { middle: Mm, reach: Mm }

// The plan has no say in it, so a chart holds still while a correction is dragged.
pub fn Scale.new(dimension: Dimension) -> Scale {
  middle = dimension.limits.middle()
  var sizes = dimension.samples.map(sample => sample.size)
  for _, answer in dimension.answers {
    if answer is :granted(limits) { sizes.extend([limits.lower, limits.upper]) }
  }

  furthest = sizes.map(size => (size - middle).abs()).max() else 0
  Scale { middle, reach: max(dimension.limits.width() * 6, furthest * 5).div(4, :up) }
}

// From 0 at the left edge to 100 at the right. A size that's off the chart stops at its edge.
pub fn Scale.percent(self, size: Mm) -> F64 {
  (50.0 + 50.0 * F64((size - @middle).units) / F64(@reach.units)).clamp(0.0, 100.0)
}

test "a size is placed in proportion, and one that's off the chart stops at its edge" {
  scale = Scale { middle: 10, reach: 0.2 }
  expect scale.percent(10) == 50.0 and scale.percent(9.9) == 25.0 and scale.percent(11) == 100.0
}
