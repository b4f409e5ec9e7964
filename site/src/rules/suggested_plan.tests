import ./dimension { Link, Share }
import ./fixtures { first_steel, grant, measured, request, untouched, with_answer, with_steel }
import ./generated_parts { Cavity, OneOfThree, part }
import ./units { Length }

test "two cuts that each fit a shared wall aren't both made in full" {
  outside = measured(1, :outer, 41.95, 42.05, [[41.89]])
  inside = measured(2, :hole, 37.95, 38.05, [[38.11]])
  links = [Link { source: 1, share: 50 }, Link { source: 2, share: 50 }]
  wall = Dimension { ..measured(3, :outer, 1.95, 2.05, [[2]]), links, steel_name: none }
  settled = settle_all([outside, inside, wall], untouched, 0)
  expect settled.plan.removal(1, 1) == 0.08 and settled.plan.removal(2, 1) == 0
  expect settled.is_requested(inside, 1) and settled.misses(wall).is_empty()
}

test "a suggestion doesn't take back or change what was planned for a doubtful dimension" {
  length = with_steel(measured(1, :outer, 19.95, 20.05, [[20]]), [2.01])
  overcut = applied(untouched, first_steel(0.5))
  expect settle_all([length], overcut, 0.1) == overcut

  requested = applied(overcut, request(1, [1]))
  expect settle_all([length], requested, 0.1) == requested
}

// A floor that has steel of its own, and is listed before the height that it follows.
fn floor_and_height(floor: Length, height: Length) -> List<Dimension> {
  links = [Link { source: 1, share: 100 }]
  [
    Dimension { ..measured(2, :outer, 1.45, 1.55, [[floor]]), links },
    measured(1, :outer, 11.95, 12.05, [[height]]),
  ]
}

test "one weld that settles a height and its floor is all that's suggested" {
  expect settle_all(floor_and_height(1.6, 12.1), untouched, 0)
    == applied(untouched, first_steel(-0.1))
  expect settle_all(floor_and_height(1.62, 12.12), untouched, 0)
    == applied(untouched, first_steel(-0.12))
}

test "a wall isn't welded if the weld of a bore that it follows settles it too" {
  bore = measured(1, :hole, 9.95, 10.05, [[9.88]])
  links = [Link { source: 1, share: 50 }]
  wall = Dimension { ..measured(2, :outer, 1.95, 2.05, [[2.08]]), links }
  expect settle_all([wall, bore], untouched, 0) == applied(untouched, first_steel(-0.12))
}

test "work that was set by hand stays in a suggested plan, even if no sample needs it" {
  by_hand = applied(untouched, first_steel(0.01))
  expect settle_all(floor_and_height(1.5, 12), by_hand, 0) == by_hand
}

test "a cavity that a linked weld leaves barely out is requested, and not welded with the next" {
  height = measured(1, :outer, 11.95, 12.05, [[12.1], [12]])
  links = [Link { source: 1, share: 20 }]
  floor = Dimension { ..measured(2, :outer, 1.45, 1.55, [[1.59], [1.58]]), links }
  settled = settle_all([height, floor], untouched, 0)
  expect settled.plan.requests == Set.of([(2, 1)])
  expect settled.plan.removals.keys().sorted() == [(1, 1), (2, 2)]
}

test "a cut to a grant is taken back if a later cut reaches that grant without it" {
  height = measured(1, :outer, 11.95, 12.05, [[11.9]])
  rim = measured(2, :outer, 4.95, 5.05, [[4.9]])
  floor = measured(3, :outer, 1.45, 1.55, [[1.53]])
  base = measured(4, :outer, 7.95, 8.05, [[8]])

  // The floor stops the height's own cut short, and the rim's cut moves the height a little.
  dimensions = [
    Dimension {
      ..with_answer(height, [1], grant(11.91, 12.05)),
      links: [Link { source: 2, share: 15 }],
    },
    Dimension { ..rim, links: [Link { source: 4, share: 10 }] },
    Dimension { ..floor, links: [Link { source: 1, share: 100 }] },
    base,
  ]

  settled = settle_all(dimensions, untouched, 0)
  expect settled.plan.removals.keys() == [(2, 1)]
  expect dimensions.all(it => settled.unsettled(it).is_empty())
}

test "a suggested plan settles everything, and fails no good part" (
  cavities: [Cavity; 3],
  share: Share,
) {
  dimensions = part(cavities, share)
  settled = settle_all(dimensions, Forecast { shrinkage: 0.6 }, 0.1)
  for it in dimensions {
    expect settled.misses(it).all(miss => settled.is_requested(it, miss.cavity))
    expect settled.misses(it).all(sample => it.failing_samples().has(sample))
  }
}

// Here the wall has steel too, so it can be settled by itself or by either of the others.
fn part_with_wall_steel(cavities: [Cavity], share: Share) -> List<Dimension> {
  part(cavities, share).map(it => Dimension { ..it, steel_name: "Insert" })
}

test "leaving out any of a suggested plan's steel work would leave some sample out of limits" (
  cavities: [Cavity; 3],
  share: Share,
  has_process: Bool,
) {
  dimensions = part_with_wall_steel(cavities, share)
  settled = settle_all(dimensions, Forecast { shrinkage: 0.6 }, if has_process { 0.3 } else { 0 })
  for (id, cavity), _ in settled.plan.removals {
    var without = copy settled
    without.plan.set_removal(id, [cavity], 0)
    expect dimensions.any(
      it => it.moves_with(id) and without.misses(it).any(miss => miss.cavity == cavity)
    )
  }
}

test "a suggested plan is the same wherever the drawing lists a linked dimension" (
  cavities: [Cavity; 3],
  share: Share,
) {
  [height, bore, wall] = part_with_wall_steel(cavities, share) else panic("there are three")
  start = Forecast { shrinkage: 0.6 }
  expect settle_all([wall, height, bore], start, 0.1)
    == settle_all([height, bore, wall], start, 0.1)
}

test "a slip leaves each dimension that it holds back to wait in that cavity, and the rest are all settled" (
  cavities: [Cavity; 3],
  share: Share,
  slipped_id: OneOfThree,
  slipped_cavity: OneOfThree,
) {
  var slipped = part(cavities, share)
  slipped[slipped_id - 1].steel_sizes[slipped_cavity] = 2.01
  settled = settle_all(slipped, Forecast { shrinkage: 0.6 }, 0.1)
  for it in slipped {
    // The wall shares steel with both of the others, which share none with each other.
    shares_steel = it.id == slipped_id or it.id == 3 or slipped_id == 3
    for miss in settled.misses(it) {
      is_held = shares_steel and miss.cavity == slipped_cavity
      expect settled.is_requested(it, miss.cavity) == not is_held
    }
  }
}
