import ./dimension { Kind, Link, Share }
import ./fix { Fix }
import ./fixtures { grant, measured, request, with_answer, with_steel }
import ./plan { Plan }
import ./process_search { left_to_grants }
import ./suggested_plan { settle_all }
import ./units { Length, Mm }

const untouched = Forecast { shrinkage: 0 }

fn steel(removal: Mm) -> Fix { :steel(SteelWork { source: 1, cavities: [1], removal }) }

test "the ways come from the cheapest, and a near miss is requested before it's welded" {
  long = measured(1, :outer, 99.9, 100.1, [[100.12]])
  expect ways_to_settle([long], untouched, long, 0.1)
    == [:open(:process(0.06)), :open(request(1, [1])), :open(steel(-0.12))]

  far = measured(1, :outer, 99.9, 100.1, [[100.3]])
  expect ways_to_settle([far], untouched, far, 0.1)
    == [:open(steel(-0.3)), :open(request(1, [1])), :closed(:beyond_process)]
}

test "the process isn't changed if that would push another dimension out" {
  short = measured(1, :outer, 99.9, 100.1, [[99.85]])
  full = measured(2, :hole, 79.95, 80.05, [[80.04]])
  ways = ways_to_settle([short, full], Forecast { shrinkage: 0.5 }, short, 0.1)
  expect ways.last() == some(:closed(:harms(:process(-0.05), "Size 2")))
}

test "the process is never asked to take the shrinkage below nothing" {
  short = measured(1, :outer, 99.9, 100.1, [[99.85]])
  expect ways_to_settle([short], Forecast { shrinkage: 0.05 }, short, 0.1)[0]
    == :open(:process(-0.05))
  expect ways_to_settle([short], Forecast { shrinkage: 0.04 }, short, 0.1)
    .has(:closed(:beyond_process))
}

test "a critical dimension with no steel to work on is left unsettled" {
  wall = Dimension { ..measured(1, :outer, 1.9, 2.1, [[2.2]]), steel_name: none, is_critical: true }
  expect ways_to_settle([wall], untouched, wall, 0.1)
    == [:closed(:no_steel), :closed(:beyond_process), :closed(:critical)]
  expect settle_all([wall], untouched, 0.1) == untouched
}

test "two cuts that each fit a shared wall aren't both made in full" {
  outside = measured(1, :outer, 41.95, 42.05, [[41.89]])
  inside = measured(2, :hole, 37.95, 38.05, [[38.11]])
  links = [Link { source: 1, share: 50 }, Link { source: 2, share: 50 }]
  wall = Dimension { ..measured(3, :outer, 1.95, 2.05, [[2]]), links, steel_name: none }
  settled = settle_all([outside, inside, wall], untouched, 0)
  expect settled.plan.removal(1, 1) == 0.08 and settled.plan.removal(2, 1) == 0
  expect settled.is_requested(inside, 1) and settled.misses(wall).is_empty()
}

test "a suggestion doesn't take back or change what was planned for a doubtful dimension" {
  length = with_steel(measured(1, :outer, 19.95, 20.05, [[20]]), [2.01])
  overcut = applied(untouched, steel(0.5))
  expect settle_all([length], overcut, 0.1) == overcut

  requested = applied(overcut, request(1, [1]))
  expect settle_all([length], requested, 0.1) == requested
}

test "a mistyped drawing limit doesn't have a core pin cut to nothing" {
  hole = with_steel(measured(1, :hole, 0.02, 0.08, [[1.05]]), [1])
  expect ways_to_settle([hole], untouched, hole, 0).all(it => it is :closed(_))
  expect settle_all([hole], untouched, 0) == untouched
}

test "nor does a slip in a limit that's too small to be doubted" {
  hole = with_steel(measured(1, :hole, 0.01, 0.03, [[0.42]]), [0.4])
  expect ways_to_settle([hole], untouched, hole, 0)
    == [:open(request(1, [1])), :closed(:too_deep([1])), :closed(:beyond_process)]
  expect settle_all([hole], untouched, 0).plan.removals.is_empty()
  expect objection_to([hole], untouched, steel(0.4)) == some(:too_deep([1]))
  expect objection_to([hole], untouched, steel(0.399)) is none
}

// A floor that has steel of its own, and is listed before the height that it follows.
fn floor_and_height(floor: Length, height: Length) -> List<Dimension> {
  links = [Link { source: 1, share: 100 }]
  [
    Dimension { ..measured(2, :outer, 1.45, 1.55, [[floor]]), links },
    measured(1, :outer, 11.95, 12.05, [[height]]),
  ]
}

test "one weld that settles a height and its floor is all that's suggested" {
  expect settle_all(floor_and_height(1.6, 12.1), untouched, 0) == applied(untouched, steel(-0.1))
  expect settle_all(floor_and_height(1.62, 12.12), untouched, 0) == applied(untouched, steel(-0.12))
}

test "a wall isn't welded if the weld of a bore that it follows settles it too" {
  bore = measured(1, :hole, 9.95, 10.05, [[9.88]])
  links = [Link { source: 1, share: 50 }]
  wall = Dimension { ..measured(2, :outer, 1.95, 2.05, [[2.08]]), links }
  expect settle_all([wall, bore], untouched, 0) == applied(untouched, steel(-0.12))
}

test "work that was set by hand stays in a suggested plan, even if no sample needs it" {
  by_hand = applied(untouched, steel(0.01))
  expect settle_all(floor_and_height(1.5, 12), by_hand, 0) == by_hand
}

// Generated parts have a height, a bore and a wall that's linked to both, all close to their
// limits.
type Error = Int where -90 <= it <= 90
data Shots { first: Error, spread: Int where 0 <= it <= 30 }
data Cavity { height: Shots, bore: Shots, wall: Shots }

fn generated(id: Int, kind: Kind, cavities: List<Shots>) -> Dimension {
  measured(id, kind, 19.95, 20.05, cavities.map(it => {
    [Length(Mm.units(20_000 + it.first)), Length(Mm.units(20_000 + it.first + it.spread))]
  }))
}

fn part(cavities: [Cavity], share: Share) -> List<Dimension> {
  links = [Link { source: 1, share }, Link { source: 2, share: 50 }]
  [
    generated(1, :outer, cavities.map(it => it.height)),
    generated(2, :hole, cavities.map(it => it.bore)),
    Dimension { ..generated(3, :outer, cavities.map(it => it.wall)), links, steel_name: none },
  ]
}

test "a fix is found whenever trying every depth finds one" (cavity: Cavity, share: Share) {
  dimensions = part([cavity], share)
  start = Forecast { shrinkage: 1.5 }
  if start.misses(dimensions[0]).is_empty() { return }

  exists = List.filled_by(401, i => applied(start, steel(Mm.units(i - 200)))).any(after => {
    after.misses(dimensions[0]).is_empty() and safety.first_harmed(dimensions, start, after) is none
  })

  expect exists
    == ways_to_settle(dimensions, start, dimensions[0], 0).any(it => it is :open(:steel(_)))
}

test "each open way settles what it's for" (cavities: [Cavity; 3], share: Share) {
  dimensions = part(cavities, share)
  start = Forecast { shrinkage: 0.6, plan: Plan { process: 0.02 } }
  for target in dimensions {
    for advice in ways_to_settle(dimensions, start, target, 0.1) {
      :open(fix) = advice else continue
      expect needed_part(fix, applied(start, fix).unsettled_cavities(target)) is none
    }
  }
}

test "a suggested plan settles everything, and fails no good part" (
  cavities: [Cavity; 3],
  share: Share,
) {
  dimensions = part(cavities, share)
  settled = settle_all(dimensions, Forecast { shrinkage: 0.6 }, 0.1)
  for it in dimensions {
    expect settled.misses(it).all(miss => settled.is_requested(it, miss.cavity))
    expect settled.misses(it).all(sample => it.failing_samples().has(sample))
  }
}

// Here the wall has steel too, so it can be settled by itself or by either of the others.
fn part_with_wall_steel(cavities: [Cavity], share: Share) -> List<Dimension> {
  part(cavities, share).map(it => Dimension { ..it, steel_name: "Insert" })
}

test "leaving out any of a suggested plan's steel work would leave some sample out of limits" (
  cavities: [Cavity; 3],
  share: Share,
  has_process: Bool,
) {
  dimensions = part_with_wall_steel(cavities, share)
  settled = settle_all(dimensions, Forecast { shrinkage: 0.6 }, if has_process { 0.3 } else { 0 })
  for (id, cavity), _ in settled.plan.removals {
    var without = copy settled
    without.plan.set_removal(id, [cavity], 0)
    expect dimensions.any(
      it => it.moves_with(id) and without.misses(it).any(miss => miss.cavity == cavity)
    )
  }
}

test "a suggested plan is the same wherever the drawing lists a linked dimension" (
  cavities: [Cavity; 3],
  share: Share,
) {
  [height, bore, wall] = part_with_wall_steel(cavities, share) else panic("there are three")
  start = Forecast { shrinkage: 0.6 }
  expect settle_all([wall, height, bore], start, 0.1)
    == settle_all([height, bore, wall], start, 0.1)
}

// The steel that each open way would work on, as its dimension's id and the cavity.
fn worked(ways: [Advice]) -> List<(Int, Int)> {
  var places = List<(Int, Int)>()
  for advice in ways {
    if advice is :open(:steel(work)) { places.append(work.cavities.map(it => (work.source, it))) }
  }

  places.sorted()
}

// The same for the requests that the open ways would make.
fn requested_places(ways: [Advice]) -> List<(Int, Int)> {
  var places = List<(Int, Int)>()
  for advice in ways {
    if advice is :open(:request(wish)) { places.append(wish.cavities.map(it => (wish.id, it))) }
  }

  places.sorted()
}

type OneOfThree = Int where 1 <= it <= 3

test "a mistyped steel size holds back the steel work that would reach it, and nothing else" (
  cavities: [Cavity; 3],
  share: Share,
  slipped_id: OneOfThree,
  slipped_cavity: OneOfThree,
) {
  sound = part(cavities, share)
  var slipped = copy sound
  slipped[slipped_id - 1].steel_sizes[slipped_cavity] = 2.01

  // The wall is the third, and follows both of the others.
  held: List<(Int, Int)> = if slipped_id == 3 {
    [(1, slipped_cavity), (2, slipped_cavity)]
  } else {
    [(slipped_id, slipped_cavity)]
  }

  start = Forecast { shrinkage: 0.6 }
  for at, target in slipped {
    usual = ways_to_settle(sound, start, sound[at], 0.1)
    ways = ways_to_settle(slipped, start, target, 0.1)
    expect worked(ways) == worked(usual).filter(place => not held.has(place))
    expect ways.filter(it => it is :open(:process(_)))
      == usual.filter(it => it is :open(:process(_)))
    expect requested_places(ways)
      == requested_places(usual).filter(place => place != (slipped_id, slipped_cavity))
  }
}

test "a slip leaves each dimension that it holds back to wait in that cavity, and the rest are all settled" (
  cavities: [Cavity; 3],
  share: Share,
  slipped_id: OneOfThree,
  slipped_cavity: OneOfThree,
) {
  var slipped = part(cavities, share)
  slipped[slipped_id - 1].steel_sizes[slipped_cavity] = 2.01
  settled = settle_all(slipped, Forecast { shrinkage: 0.6 }, 0.1)
  for it in slipped {
    // The wall shares steel with both of the others, which share none with each other.
    shares_steel = it.id == slipped_id or it.id == 3 or slipped_id == 3
    for miss in settled.misses(it) {
      is_held = shares_steel and miss.cavity == slipped_cavity
      expect settled.is_requested(it, miss.cavity) == not is_held
    }
  }
}

test "a quarter of the tolerance is small and a micron more is large, in any shot of a cavity" {
  length = measured(1, :outer, 19.95, 20.05, [[20], [20.075], [20.06, 20.076], [19.925], [19.924]])
  expect ways_to_settle([length], untouched, length, 0).filter(it => it is :open(:request(_)))
    == [:open(request(1, [2, 4])), :open(request(1, [3, 5]))]
}

test "a requested cavity's weld is offered by itself, and is never suggested" {
  length = measured(1, :outer, 19.95, 20.05, [[20.1], [20.1]])
  start = applied(untouched, request(1, [1]))
  ways = ways_to_settle([length], start, length, 0)
  second = Fix.steel(SteelWork { source: 1, cavities: [2], removal: -0.1 })
  expect ways[..3] == [:open(second), :open(steel(-0.1)), :open(request(1, [2]))]
  settled = settle_all([length], start, 0)
  expect settled == applied(start, second)

  left = ways_to_settle([length], settled, length, 0)
  expect left[0] == :open(steel(-0.1)) and suggestion_among(left, [length], settled, length) is none
}

test "the process can settle one cavity, though it can't bring in another that's requested" {
  long = measured(1, :outer, 99.9, 100.1, [[100.12], [100.3]])
  expect ways_to_settle([long], untouched, long, 0.1).has(:closed(:beyond_process))
  start = applied(untouched, request(1, [2]))
  expect settle_all([long], start, 0.1) == applied(start, :process(0.06))
}

test "a cavity that a linked weld leaves barely out is requested, and not welded with the next" {
  height = measured(1, :outer, 11.95, 12.05, [[12.1], [12]])
  links = [Link { source: 1, share: 20 }]
  floor = Dimension { ..measured(2, :outer, 1.45, 1.55, [[1.59], [1.58]]), links }
  settled = settle_all([height, floor], untouched, 0)
  expect settled.plan.requests == Set.of([(2, 1)])
  expect settled.plan.removals.keys().sorted() == [(1, 1), (2, 2)]
}

test "a refused cavity is welded, a granted one is left alone, and neither is asked about again" {
  barely_out = measured(1, :outer, 19.95, 20.05, [[20.06], [20.06]])
  length = with_answer(with_answer(barely_out, [1], :refused), [2], grant(19.95, 20.06))
  expect ways_to_settle([length], untouched, length, 0)
    == [:open(steel(-0.06)), :closed(:beyond_process), :closed(:answered([1]))]
  expect settle_all([length], untouched, 0) == applied(untouched, steel(-0.06))
  expect objection_to([length], untouched, request(1, [2])) == some(:answered([2]))
}

test "the process aims at the drawing, and at a grant only if its range or safety stops it" {
  long = with_answer(measured(1, :outer, 99.9, 100.1, [[100.16]]), [1], grant(99.9, 100.13))
  expect ways_to_settle([long], untouched, long, 0.1)[0] == :open(:process(0.08))
  expect left_to_grants(:process(0.08), untouched, long).is_empty()
  expect ways_to_settle([long], untouched, long, 0.05)[0] == :open(:process(0.04))
  expect left_to_grants(:process(0.04), untouched, long) == [1]

  low = with_answer(measured(2, :outer, 99.9, 100.1, [[99.93]]), [1], grant(99, 101))
  expect ways_to_settle([long, low], untouched, long, 0.1)[0] == :open(:process(0.03))
}

test "the process doesn't settle one cavity by carrying another out of its grant" {
  long = measured(1, :outer, 99.99, 100.01, [[100.09], [100.05]])
  granted = with_answer(long, [2], grant(99.99, 100.05))
  expect ways_to_settle([granted], untouched, granted, 0.1).has(:closed(:beyond_process))
}

// What the customer said about one cavity. A grant reaches this far past each limit.
type Margin = Int where 0 <= it <= 60
type Reply = silent | refused | granted(under: Margin, over: Margin)

// The replies go to the three dimensions' cavities in turn.
fn with_replies(take dimensions: List<Dimension>, replies: [Reply]) -> List<Dimension> {
  for at, reply in replies {
    dimensions[at % 3].answers[at / 3 + 1] = match reply {
      :silent => continue
      :refused => :refused
      :granted(under, over) =>
        grant(Length(Mm.units(19_950 - under)), Length(Mm.units(20_050 + over)))
    }
  }

  dimensions
}

test "a cut or weld reaches the drawing if any safe depth does, and else the grant if any does" (
  cavity: Cavity,
  share: Share,
  replies: [Reply; 3],
) {
  dimensions = with_replies(part([cavity], share), replies)
  (start, height) = (Forecast { shrinkage: 1.5 }, dimensions[0])
  if start.unsettled(height).is_empty() { return }

  safe = List
    .filled_by(601, i => applied(start, steel(Mm.units(i - 300))))
    .filter(after => safety.first_harmed(dimensions, start, after) is none)
  found = ways_to_settle(dimensions, start, height, 0).filter_map(advice => {
    if advice is :open(:steel(work)) { applied(start, :steel(work)) } else { none }
  })

  expect found.any(it => it.misses(height).is_empty())
    == safe.any(it => it.misses(height).is_empty())
  expect found.all(it => it.unsettled(height).is_empty())
  expect found.is_empty() == not safe.any(it => it.unsettled(height).is_empty())
}

test "with answers, each open way settles what it's for, and no answered cavity is asked about" (
  cavities: [Cavity; 3],
  share: Share,
  replies: [Reply; 9],
) {
  dimensions = with_replies(part(cavities, share), replies)
  start = Forecast { shrinkage: 0.6 }
  settled = settle_all(dimensions, start, 0.1)
  for target in dimensions {
    for advice in ways_to_settle(dimensions, start, target, 0.1) {
      :open(fix) = advice else continue
      expect needed_part(fix, applied(start, fix).unsettled_cavities(target)) is none
    }

    expect settled.unsettled(target).all(it => target.answers.has(it.cavity))
    expect target.answers.all((cavity, _) => not settled.plan.has_request(target.id, cavity))
    expect settled.misses(target).all(sample => target.failing_samples().has(sample))
  }
}

test "a cut to a grant is taken back if a later cut reaches that grant without it" {
  height = measured(1, :outer, 11.95, 12.05, [[11.9]])
  rim = measured(2, :outer, 4.95, 5.05, [[4.9]])
  floor = measured(3, :outer, 1.45, 1.55, [[1.53]])
  base = measured(4, :outer, 7.95, 8.05, [[8]])

  // The floor stops the height's own cut short, and the rim's cut moves the height a little.
  dimensions = [
    Dimension {
      ..with_answer(height, [1], grant(11.91, 12.05)),
      links: [Link { source: 2, share: 15 }],
    },
    Dimension { ..rim, links: [Link { source: 4, share: 10 }] },
    Dimension { ..floor, links: [Link { source: 1, share: 100 }] },
    base,
  ]

  settled = settle_all(dimensions, untouched, 0)
  expect settled.plan.removals.keys() == [(2, 1)]
  expect dimensions.all(it => settled.unsettled(it).is_empty())
}
