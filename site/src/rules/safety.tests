import ./dimension { Answer, Kind, Link }
import ./fix { SteelWork }
import ./fixtures { grant, measured, request, with_answer }
import ./plan { Removal }
import ./units { Length }

fn floor_of(shots: List<Length>) -> Dimension {
  Dimension { ..measured(2, :outer, 1.45, 1.55, [shots]), links: [Link { source: 1, share: 100 }] }
}

fn cut(depth: Removal) -> Forecast {
  var forecast = Forecast { shrinkage: 0 }
  forecast.plan.set_removal(1, [1], depth)
  forecast
}

test "a cut may take the largest linked sample up to its limit, and no further" {
  floor = [floor_of([1.46, 1.52])]
  expect first_harmed(floor, cut(0), cut(0.03)) is none
  expect first_harmed(floor, cut(0), cut(0.031)) == some(0)
}

test "a linked sample that already fails may get better, but not worse" {
  expect first_harmed([floor_of([1.40])], cut(0), cut(0.01)) is none
  expect first_harmed([floor_of([1.60])], cut(0), cut(0.01)) == some(0)
}

// It's 0.1 short of plastic, so a cut of 0.2 takes it to its other limit.
fn needing_a_cut(kind: Kind) -> Dimension {
  Dimension { ..floor_of([if kind == :outer { 1.35 } else { 1.65 }]), kind }
}

test "a sample that needs a cut may be carried to its other limit, or to its grant's" {
  floor = needing_a_cut(each(Kind.all))
  expect first_harmed([floor], cut(0), cut(0.2)) is none
  expect first_harmed([floor], cut(0), cut(0.201)) == some(0)

  granted = [with_answer(floor, [1], each(grant(1.42, 1.58), Answer.refused))]
  reach: Removal = if granted[0].grant_in(1) is none { 0.2 } else { 0.23 }
  expect first_harmed(granted, cut(0), cut(reach)) is none
  expect first_harmed(granted, cut(0), cut(reach + 0.001)) == some(0)
}

test "a sample that needs a weld may be carried across, if it's no further out and wasn't granted" {
  floor = floor_of([1.65])
  expect first_harmed([floor], cut(0), cut(-0.3)) is none
  expect first_harmed([floor], cut(0), cut(-0.301)) == some(0)
  expect first_harmed([with_answer(floor, [1], grant(1.42, 1.649))], cut(0), cut(-0.3)) is none

  granted = [with_answer(floor, [1], grant(1.42, 1.65))]
  expect first_harmed(granted, cut(0), cut(-0.23)) is none
  expect first_harmed(granted, cut(0), cut(-0.231)) == some(0)
}

test "a wide grant doesn't let a sample be carried further out than it was" {
  granted = [with_answer(needing_a_cut(each(Kind.all)), [1], grant(1, 2))]
  expect first_harmed(granted, cut(0), cut(0.3)) is none
  expect first_harmed(granted, cut(0), cut(0.301)) == some(0)
}

test "a smaller overcut still harms a part that passed at the trial" {
  expect first_harmed([floor_of([1.52])], cut(0.2), cut(0.1)) == some(0)
  expect first_harmed([floor_of([1.52])], cut(0.2), cut(0.02)) is none
}

test "steel work is ruled out only in a cavity where a dimension that it moves has no samples" {
  floor = [floor_of([1.5])]
  work = SteelWork { source: 1, cavities: [1, 2], removal: 0.01 }
  expect obstacle_to(floor, cut(0), :steel(work)) == some(:unmeasured(work, "Size 2", 2))
  expect obstacle_to(floor, cut(0), :steel(SteelWork { ..work, cavities: [1] })) is none
  expect obstacle_to(floor, cut(0), :steel(SteelWork { ..work, source: 3 })) is none
}

test "a concession is ruled out only for a critical dimension" {
  critical = [Dimension { ..floor_of([1.6]), is_critical: true }]
  expect obstacle_to(critical, cut(0), request(2, [1])) == some(:critical)
  expect obstacle_to(critical, cut(0), request(1, [1])) is none
}
