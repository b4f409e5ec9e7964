import ./dimension { Share }
import ./fix { Fix }
import ./fixtures { first_steel, grant, measured, request, untouched, with_answer, with_steel }
import ./generated_parts { Cavity, OneOfThree, Reply, part, with_replies }
import ./plan { Plan }
import ./suggested_plan { settle_all }
import ./units { Mm }

test "the ways come from the cheapest, and a near miss is requested before it's welded" {
  long = measured(1, :outer, 99.9, 100.1, [[100.12]])
  expect ways_to_settle([long], untouched, long, 0.1)
    == [:open(:process(0.06)), :open(request(1, [1])), :open(first_steel(-0.12))]

  far = measured(1, :outer, 99.9, 100.1, [[100.3]])
  expect ways_to_settle([far], untouched, far, 0.1)
    == [:open(first_steel(-0.3)), :open(request(1, [1])), :closed(:beyond_process)]
}

test "a critical dimension with no steel to work on is left unsettled" {
  wall = Dimension { ..measured(1, :outer, 1.9, 2.1, [[2.2]]), steel_name: none, is_critical: true }
  expect ways_to_settle([wall], untouched, wall, 0.1)
    == [:closed(:no_steel), :closed(:beyond_process), :closed(:critical)]
  expect settle_all([wall], untouched, 0.1) == untouched
}

test "a mistyped drawing limit doesn't have a core pin cut to nothing" {
  hole = with_steel(measured(1, :hole, 0.02, 0.08, [[1.05]]), [1])
  expect ways_to_settle([hole], untouched, hole, 0).all(it => it is :closed(_))
  expect settle_all([hole], untouched, 0) == untouched
}

test "nor does a slip in a limit that's too small to be doubted" {
  hole = with_steel(measured(1, :hole, 0.01, 0.03, [[0.42]]), [0.4])
  expect ways_to_settle([hole], untouched, hole, 0)
    == [:open(request(1, [1])), :closed(:too_deep([1])), :closed(:beyond_process)]
  expect settle_all([hole], untouched, 0).plan.removals.is_empty()
  expect objection_to([hole], untouched, first_steel(0.4)) == some(:too_deep([1]))
  expect objection_to([hole], untouched, first_steel(0.399)) is none
}

test "a fix is found whenever trying every depth finds one" (cavity: Cavity, share: Share) {
  dimensions = part([cavity], share)
  start = Forecast { shrinkage: 1.5 }
  if start.misses(dimensions[0]).is_empty() { return }

  exists = List.filled_by(401, i => applied(start, first_steel(Mm.units(i - 200)))).any(after => {
    after.misses(dimensions[0]).is_empty() and safety.first_harmed(dimensions, start, after) is none
  })

  expect exists
    == ways_to_settle(dimensions, start, dimensions[0], 0).any(it => it is :open(:steel(_)))
}

test "each open way settles what it's for" (cavities: [Cavity; 3], share: Share) {
  dimensions = part(cavities, share)
  start = Forecast { shrinkage: 0.6, plan: Plan { process: 0.02 } }
  for target in dimensions {
    for advice in ways_to_settle(dimensions, start, target, 0.1) {
      :open(fix) = advice else continue
      expect needed_part(fix, applied(start, fix).unsettled_cavities(target)) is none
    }
  }
}

// The steel that each open way would work on, as its dimension's id and the cavity.
fn worked(ways: [Advice]) -> List<(Int, Int)> {
  var places = List<(Int, Int)>()
  for advice in ways {
    if advice is :open(:steel(work)) { places.append(work.cavities.map(it => (work.source, it))) }
  }

  places.sorted()
}

// The same for the requests that the open ways would make.
fn requested_places(ways: [Advice]) -> List<(Int, Int)> {
  var places = List<(Int, Int)>()
  for advice in ways {
    if advice is :open(:request(wish)) { places.append(wish.cavities.map(it => (wish.id, it))) }
  }

  places.sorted()
}

test "a mistyped steel size holds back the steel work that would reach it, and nothing else" (
  cavities: [Cavity; 3],
  share: Share,
  slipped_id: OneOfThree,
  slipped_cavity: OneOfThree,
) {
  sound = part(cavities, share)
  var slipped = copy sound
  slipped[slipped_id - 1].steel_sizes[slipped_cavity] = 2.01

  // The wall is the third, and follows both of the others.
  held: List<(Int, Int)> = if slipped_id == 3 {
    [(1, slipped_cavity), (2, slipped_cavity)]
  } else {
    [(slipped_id, slipped_cavity)]
  }

  start = Forecast { shrinkage: 0.6 }
  for at, target in slipped {
    usual = ways_to_settle(sound, start, sound[at], 0.1)
    ways = ways_to_settle(slipped, start, target, 0.1)
    expect worked(ways) == worked(usual).filter(place => not held.has(place))
    expect ways.filter(it => it is :open(:process(_)))
      == usual.filter(it => it is :open(:process(_)))
    expect requested_places(ways)
      == requested_places(usual).filter(place => place != (slipped_id, slipped_cavity))
  }
}

test "a quarter of the tolerance is small and a micron more is large, in any shot of a cavity" {
  length = measured(1, :outer, 19.95, 20.05, [[20], [20.075], [20.06, 20.076], [19.925], [19.924]])
  expect ways_to_settle([length], untouched, length, 0).filter(it => it is :open(:request(_)))
    == [:open(request(1, [2, 4])), :open(request(1, [3, 5]))]
}

test "a requested cavity's weld is offered by itself, and is never suggested" {
  length = measured(1, :outer, 19.95, 20.05, [[20.1], [20.1]])
  start = applied(untouched, request(1, [1]))
  ways = ways_to_settle([length], start, length, 0)
  second = Fix.steel(SteelWork { source: 1, cavities: [2], removal: -0.1 })
  expect ways[..3] == [:open(second), :open(first_steel(-0.1)), :open(request(1, [2]))]
  settled = settle_all([length], start, 0)
  expect settled == applied(start, second)

  left = ways_to_settle([length], settled, length, 0)
  expect left[0] == :open(first_steel(-0.1))
    and suggestion_among(left, [length], settled, length) is none
}

test "a refused cavity is welded, a granted one is left alone, and neither is asked about again" {
  barely_out = measured(1, :outer, 19.95, 20.05, [[20.06], [20.06]])
  length = with_answer(with_answer(barely_out, [1], :refused), [2], grant(19.95, 20.06))
  expect ways_to_settle([length], untouched, length, 0)
    == [:open(first_steel(-0.06)), :closed(:beyond_process), :closed(:answered([1]))]
  expect settle_all([length], untouched, 0) == applied(untouched, first_steel(-0.06))
  expect objection_to([length], untouched, request(1, [2])) == some(:answered([2]))
}

test "a cut or weld reaches the drawing if any safe depth does, and else the grant if any does" (
  cavity: Cavity,
  share: Share,
  replies: [Reply; 3],
) {
  dimensions = with_replies(part([cavity], share), replies)
  (start, height) = (Forecast { shrinkage: 1.5 }, dimensions[0])
  if start.unsettled(height).is_empty() { return }

  safe = List
    .filled_by(601, i => applied(start, first_steel(Mm.units(i - 300))))
    .filter(after => safety.first_harmed(dimensions, start, after) is none)
  found = ways_to_settle(dimensions, start, height, 0).filter_map(advice => {
    if advice is :open(:steel(work)) { applied(start, :steel(work)) } else { none }
  })

  expect found.any(it => it.misses(height).is_empty())
    == safe.any(it => it.misses(height).is_empty())
  expect found.all(it => it.unsettled(height).is_empty())
  expect found.is_empty() == not safe.any(it => it.unsettled(height).is_empty())
}

test "with answers, each open way settles what it's for, and no answered cavity is asked about" (
  cavities: [Cavity; 3],
  share: Share,
  replies: [Reply; 9],
) {
  dimensions = with_replies(part(cavities, share), replies)
  start = Forecast { shrinkage: 0.6 }
  settled = settle_all(dimensions, start, 0.1)
  for target in dimensions {
    for advice in ways_to_settle(dimensions, start, target, 0.1) {
      :open(fix) = advice else continue
      expect needed_part(fix, applied(start, fix).unsettled_cavities(target)) is none
    }

    expect settled.unsettled(target).all(it => target.answers.has(it.cavity))
    expect target.answers.all((cavity, _) => not settled.plan.has_request(target.id, cavity))
    expect settled.misses(target).all(sample => target.failing_samples().has(sample))
  }
}
