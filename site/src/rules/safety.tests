import ./dimension { Link }
import ./fix { SteelWork }
import ./fixtures { measured, request }
import ./plan { Removal }
import ./units { Length }

fn floor_of(shots: List<Length>) -> Dimension {
  Dimension { ..measured(2, :outer, 1.45, 1.55, [shots]), links: [Link { source: 1, share: 100 }] }
}

fn cut(depth: Removal) -> Forecast {
  var forecast = Forecast { shrinkage: 0 }
  forecast.plan.set_removal(1, [1], depth)
  forecast
}

test "a cut may take the largest linked sample up to its limit, and no further" {
  floor = [floor_of([1.46, 1.52])]
  expect first_harmed(floor, cut(0), cut(0.03)) is none
  expect first_harmed(floor, cut(0), cut(0.031)) == some(0)
}

test "a linked sample that already fails may get better, but not worse" {
  expect first_harmed([floor_of([1.40])], cut(0), cut(0.01)) is none
  expect first_harmed([floor_of([1.60])], cut(0), cut(0.01)) == some(0)
}

test "a smaller overcut still harms a part that passed at the trial" {
  expect first_harmed([floor_of([1.52])], cut(0.2), cut(0.1)) == some(0)
  expect first_harmed([floor_of([1.52])], cut(0.2), cut(0.02)) is none
}

test "steel work is ruled out only in a cavity where a dimension that it moves has no samples" {
  floor = [floor_of([1.5])]
  work = SteelWork { source: 1, cavities: [1, 2], removal: 0.01 }
  expect obstacle_to(floor, cut(0), :steel(work)) == some(:unmeasured(work, "Size 2", 2))
  expect obstacle_to(floor, cut(0), :steel(SteelWork { ..work, cavities: [1] })) is none
  expect obstacle_to(floor, cut(0), :steel(SteelWork { ..work, source: 3 })) is none
}

test "a concession is ruled out only for a critical dimension" {
  critical = [Dimension { ..floor_of([1.6]), is_critical: true }]
  expect obstacle_to(critical, cut(0), request(2, [1])) == some(:critical)
  expect obstacle_to(critical, cut(0), request(1, [1])) is none
}
