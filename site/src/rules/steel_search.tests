import ./dimension { Link }
import ./fix { Hold }
import ./fixtures { grant, measured, untouched, with_answer, with_steel }
import ./units { Length }

fn advice_for(dimensions: List<Dimension>, target: Int = 0) -> List<Advice> {
  failing = untouched.unsettled_cavities(dimensions[target])
  proposals(dimensions, untouched, dimensions[target], 1, failing)
}

fn work(cavities: List<Int>, removal: Removal) -> SteelWork {
  SteelWork { source: 1, cavities, removal }
}

fn height(cavities: List<List<Length>>) -> Dimension { measured(1, :outer, 11.95, 12.05, cavities) }

fn floor(cavities: List<List<Length>>) -> Dimension {
  Dimension { ..measured(2, :outer, 1.45, 1.55, cavities), links: [Link { source: 1, share: 100 }] }
}

test "with nothing in the way, a fix centers the shots, at a round depth" {
  expect advice_for([height([[11.911, 11.923]])]) == [:open(:steel(work([1], 0.085)))]
  expect advice_for([height([[12.1]])]) == [:open(:steel(work([1], -0.1)))]
  expect advice_for([measured(1, :hole, 4.95, 5.05, [[5.1]])]) == [:open(:steel(work([1], 0.1)))]
}

test "a tight tolerance gets a depth to the micron" {
  pin = measured(1, :outer, 1.999, 2.001, [[1.993]])
  expect advice_for([pin]) == [:open(:steel(work([1], 0.007)))]
}

test "alike cavities share a depth, one with a local error has its own, and a good one is left alone" {
  advice = advice_for([height([[11.93], [11.92], [12.1], [11.95], [11.93]])])
  expect advice == [:open(:steel(work([1, 2, 5], 0.075))), :open(:steel(work([3], -0.1)))]
}

test "a cut stops short of the middle when a linked dimension has little room" {
  // The height needs at least 0.020, and the floor has room for 0.040.
  expect advice_for([height([[11.93]]), floor([[1.51]])]) == [:open(:steel(work([1], 0.03)))]
  expect advice_for([height([[11.93]]), floor([[1.53]])]) == [:open(:steel(work([1], 0.02)))]
}

test "a cut that would push a linked dimension out is refused, in just the cavities where it would" {
  advice = advice_for([height([[11.93], [11.93]]), floor([[1.531], [1.51]])])
  expect advice
    == [:closed(:harms(:steel(work([1], 0.07)), "Size 2")), :open(:steel(work([2], 0.03)))]
}

test "a cut stops short of carrying a linked dimension from too small to too large" {
  // The height needs at least 0.150, and the floor reaches its upper limit at 0.170.
  expect advice_for([height([[11.8]]), floor([[1.38]])]) == [:open(:steel(work([1], 0.16)))]
  granted = with_answer(floor([[1.38]]), [1], grant(1.38, 1.59))
  expect advice_for([height([[11.8]]), granted]) == [:open(:steel(work([1], 0.18)))]
}

test "no work is suggested while a linked dimension hasn't been measured" {
  advice = advice_for([height([[11.93]]), floor([[]])])
  expect advice == [:closed(:unmeasured(work([1], 0.07), "Size 2", 1))]
}

test "a dimension can be settled through the steel that it follows" {
  advice = advice_for([height([[12]]), floor([[1.43]])], target: 1)
  expect advice == [:open(:steel(work([1], 0.035)))]
}

test "steel can't mend scatter, or a miss of over ten millimeters" {
  expect advice_for([height([[11.9, 12.01]])]) == [:closed(:scatter([1]))]
  expect advice_for([measured(1, :outer, 199.9, 200.1, [[189]])]) == [:closed(:too_deep([1]))]
  expect advice_for([measured(1, :outer, 199.9, 200.1, [[211]])]) == [:closed(:too_deep([1]))]
}

fn held(name: Text, cavities: List<Int>) -> Advice {
  :closed(:doubtful_steel(Hold { source: 1, name, cavities }))
}

test "a doubtful link holds back its cavity even if it passes, and the rest still share a depth" {
  mistyped = with_steel(floor([[1.46], [1.46], [1.46]]), [1.47, 14.7, 1.47])
  expect advice_for([height([[11.93], [11.93], [11.93]]), mistyped])
    == [:open(:steel(work([1, 3], 0.055))), held("Size 2", [2])]
}

test "a dimension isn't settled through steel whose own dimension is doubtful" {
  mistyped = with_steel(height([[12]]), [1.2])
  expect advice_for([mistyped, floor([[1.43]])], target: 1) == [held("Size 1", [1])]
}

test "a sample that's far from its limits is held back, even with no steel size" {
  expect advice_for([height([[1.2], [120]])]) == [held("Size 1", [1, 2])]
}

test "each cavity aims at the drawing if it safely can, and otherwise at its own grant" {
  heights = height([[11.9], [11.9], [11.9], [11.9]])
  granted = with_answer(with_answer(heights, [1, 2], grant(11.91, 12.05)), [3], grant(11.93, 12.05))
  expect advice_for([granted, floor([[1.49], [1.53], [1.53], [1.53]])]) == [
    :open(:steel(work([1], 0.055))),
    :closed(:harms(:steel(work([3], 0.1)), "Size 2")),
    :closed(:harms(:steel(work([4], 0.1)), "Size 2")),
    :open(:steel(work([2], 0.015))),
  ]
}

test "scattered shots are cut to their grant, but only as far as the good one stays good" {
  wide = grant(11.91, 12.2)
  expect advice_for([with_answer(height([[11.9, 12.03]]), [1], wide)])
    == [:open(:steel(work([1], 0.015)))]
  expect advice_for([with_answer(height([[11.9, 12.041]]), [1], wide)]) == [:closed(:scatter([1]))]
}

test "a pin that can't be cut to the drawing without vanishing is cut to its grant" {
  hole = with_steel(measured(1, :hole, 0.01, 0.03, [[0.42]]), [0.4])
  expect advice_for([with_answer(hole, [1], grant(0.01, 0.2))]) == [:open(:steel(work([1], 0.315)))]
}
