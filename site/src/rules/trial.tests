import ./dimension { Limits, Link }
import ./fix { SteelWork }
import ./fixtures { grant, measured, record, request, with_steel }

// A bore, and a wall that follows it, with a cut planned in the second of two cavities.
fn bushing() -> Trial {
  var trial = Trial(Setup { cavities: 2, shots: 2 })
  trial.define(with_steel(measured(1, :hole, 9.9, 10.1, [[10, 10], [10.2, 10.2]]), [10.1, 10.302]))
  wall = with_steel(measured(2, :outer, 1.9, 2.1, [[1.98], [1.88]]), [2, 1.899])
  trial.define(Dimension { ..wall, links: [Link { source: 1, share: 50 }] })
  var plan = Plan { process: 0.1 }
  plan.set_removal(1, [2], 0.2)
  plan.set_request(1, [1, 2], true)
  trial.set_plan(plan)
  trial
}

test "the forecast uses the planned shrinkage only until there's an estimate" {
  expect Trial(Setup {}).forecast().shrinkage == 0.5
  expect bushing().forecast().shrinkage == 0.99
}

test "changing the limits keeps the measurements" {
  var trial = bushing()
  trial.define(measured(1, :hole, 9.9, 10.3, []))
  expect trial.dimensions[0].limits == Limits { lower: 9.9, upper: 10.3 }
  expect trial.dimensions[0].samples.size == 4 and trial.dimensions[0].steel_sizes.size == 2
}

test "changing the limits rounds each shot afresh, from what was entered" {
  var trial = bushing()
  record(edit trial, 1, 1, none, [10.1004, 9.8996])
  expect trial.dimensions[0].samples_in(1).map(it => it.size) == [10.101, 9.899]
  trial.define(measured(1, :hole, 9.8, 10.2, []))
  expect trial.dimensions[0].samples_in(1).map(it => it.size) == [10.1, 9.9]
  trial.define(measured(1, :hole, 9.9, 10.2, []))
  expect trial.dimensions[0].samples_in(1).map(it => it.size) == [10.1, 9.899]
}

test "a file is refused if a shot's size isn't what was entered, rounded for its limits" {
  var trial = bushing()
  record(edit trial, 1, 1, none, [10.1004])
  text = json.encode(trial)
  expect Trial.read(text) == some(trial)
  expect text.contains(`"size":10.101`)
    and Trial.read(text.replace(`"size":10.101`, `"size":10.100`)) is none
}

test "a dimension that's removed leaves nothing for a new one with its id to inherit" {
  var trial = bushing()
  trial.remove(1)
  expect trial.unused_id() == 1
  expect trial.dimensions[0].links.is_empty() and trial.plan == Plan { process: 0.1 }
}

test "a smaller setup says how many readings it would lose, and narrows the plan" {
  var trial = bushing()
  smaller = Setup { cavities: 1, shots: 1, process_range: 0.05 }
  expect trial.readings_outside(smaller) == 6
  trial.set_setup(smaller)
  expect trial.readings_outside(smaller) == 0
  expect trial.plan == Plan { process: 0.05, requests: Set.of([(1, 1)]) }
}

test "recording a cavity replaces only that cavity, and a blank shot keeps the others' numbers" {
  var trial = bushing()
  record(edit trial, 1, 1, none, [none, 9.95])
  expect trial.dimensions[0].samples.map(it => (it.cavity, it.shot)) == [(1, 2), (2, 1), (2, 2)]
  expect trial.dimensions[0].steel_sizes.keys() == [2]
}

test "a shot takes its place among the others, in whatever order they're entered" {
  var trial = bushing()
  trial.set_shot(2, 1, 2, 1.97)
  trial.set_shot(2, 1, 1, 1.96)
  expect trial.dimensions[1].samples.map(it => it.size) == [1.96, 1.97, 1.88]
}

test "the next trial starts from the finished steel" {
  var trial = bushing()
  trial.advance()
  expect trial.setup.round == 2 and trial.plan.is_empty()
  expect trial.dimensions.all(it => it.samples.is_empty())
  expect trial.dimensions[0].steel_sizes.values() == [10.1, 10.102]
  expect trial.dimensions[1].steel_sizes.values() == [2, 1.999]
}

test "a saved trial reads back, unless it contradicts itself" {
  text = json.encode(bushing())
  expect Trial.read(text) == some(bushing())
  expect Trial.read("\{}") is none
  for (good, bad) in [
    (`"cavities":2`, `"cavities":1`),
    (`"id":2`, `"id":1`),
    (`"shot":2`, `"shot":1`),
    (`"source":1`, `"source":7`),
    (`"upper":10.100`, `"upper":9.000`),
  ] {
    expect text.contains(good) and Trial.read(text.replace(good, bad)) is none
  }
}

test "a fix that was safe when it was offered is refused once the plan has used up its room" {
  var trial = Trial(Setup { cavities: 1, planned_shrinkage: 0 })
  trial.define(measured(1, :outer, 41.95, 42.05, [[41.89]]))
  trial.define(measured(2, :hole, 37.95, 38.05, [[38.11]]))
  links = [Link { source: 1, share: 50 }, Link { source: 2, share: 50 }]
  trial.define(Dimension { ..measured(3, :outer, 1.95, 2.05, [[2]]), links, steel_name: none })
  outside = Fix.steel(SteelWork { source: 1, cavities: [1], removal: 0.08 })
  inside = Fix.steel(SteelWork { source: 2, cavities: [1], removal: 0.08 })
  expect trial.with_fix(inside).plan.removal(2, 1) == 0.08

  cut = trial.with_fix(outside)
  expect cut.plan.removal(1, 1) == 0.08 and cut.with_fix(inside) == cut
}

test "a fix that was offered before a slip was typed is refused after it" {
  var trial = Trial(Setup { cavities: 1 })
  trial.define(with_steel(measured(1, :outer, 19.95, 20.05, [[19.9]]), [20.1]))
  cut = Fix.steel(SteelWork { source: 1, cavities: [1], removal: 0.1 })
  expect trial.with_fix(cut) != trial and trial.with_fix(request(1, [1])) != trial

  record(edit trial, 1, 1, 2.01, [19.9])
  expect trial.with_fix(cut) == trial and trial.with_fix(request(1, [1])) == trial
}

fn answered_bushing() -> Trial {
  var trial = bushing()
  trial.set_answer(1, [2], grant(9.9, 10.2))
  trial.set_answer(2, [1, 2], Answer.refused)
  trial
}

fn answered(trial: Trial) -> List<List<Int>> { trial.dimensions.map(it => it.answers.keys()) }

test "an answer replaces its own cavity's request, and clearing it doesn't bring that back" {
  var trial = answered_bushing()
  expect trial.plan.requests == Set.of([(1, 1)]) and answered(trial) == [[2], [1, 2]]
  trial.set_answer(1, [1, 2], none)
  expect trial.plan.requests == Set.of([(1, 1)]) and answered(trial) == [[], [1, 2]]
}

test "answers outlast the plan, a new name, new readings and the next trial" {
  var trial = answered_bushing()
  trial.set_plan(Plan {})
  trial.define(Dimension { ..measured(1, :hole, 9.9, 10.1, []), name: "Bore" })
  record(edit trial, 1, 2, none, [])
  trial.advance()
  expect trial.dimensions.map(it => it.answers)
    == answered_bushing().dimensions.map(it => it.answers)
}

test "other limits, another kind or being critical drops just that dimension's answers" {
  var trial = answered_bushing()
  trial.define(
    each(measured(1, :hole, 9.91, 10.1, []), measured(1, :outer, 9.9, 10.1, []), Dimension {
      ..measured(1, :hole, 9.9, 10.1, []),
      is_critical: true,
    })
  )
  expect answered(trial) == [[], [1, 2]]
}

test "a cavity that's removed takes its answers" {
  var trial = answered_bushing()
  trial.set_setup(Setup { cavities: 1 })
  expect answered(trial) == [[], [1]]
}

test "a file is refused if it has an answer that the page couldn't have recorded" {
  text = json.encode(answered_bushing())
  expect Trial.read(text) == some(answered_bushing())
  for (good, bad) in [
    (`"lower":9.900,"upper":10.200`, `"lower":9.901,"upper":10.200`),
    (`"is_critical":false`, `"is_critical":true`),
    (`[2,"refused"]`, `[3,"refused"]`),
    (`"concessions":[[1,1]]`, `"concessions":[[1,2]]`),
  ] {
    expect text.contains(good) and Trial.read(text.replace(good, bad)) is none
  }
}

// Few ids and cavities, so that the edits often meet.
type Id = Int where 1 <= it <= 3

type Edit =
  | define(id: Id, has_steel: Bool, source: Id)
  | remove(Id)
  | steel(id: Id, cavity: Id, size: Length?)
  | shot(id: Id, cavity: Id, shot: Id, size: FineLength?)
  | resize(cavities: Id, shots: Id, range: ProcessRange)
  | answer(id: Id, cavity: Id, is_granted: Bool)
  | suggest
  | advance

fn make(edit trial: Trial, step: Edit) {
  match step {
    :define(id, has_steel, source) => trial.define(Dimension {
      ..measured(id, :outer, 0.001, 0.1, []),
      steel_name: if has_steel { "Insert" } else { none },
      links: [Link { source, share: 50 }],
    })
    :remove(id) => trial.remove(id)
    :steel(id, _, _) | :shot(id, _, _, _) if trial.dimension(id) is none => {}
    :steel(id, cavity, size) => trial.set_steel(id, min(cavity, trial.setup.cavities), size)
    :shot(id, cavity, shot, size) =>
      trial.set_shot(id, min(cavity, trial.setup.cavities), min(shot, trial.setup.shots), size)
    :resize(cavities, shots, process_range) =>
      trial.set_setup(Setup { cavities, shots, process_range })
    :answer(id, cavity, is_granted) => {
      answer = if is_granted { grant(0.001, 20) } else { Answer.refused }
      trial.set_answer(id, [min(cavity, trial.setup.cavities)], answer)
    }
    :suggest => trial = trial.with_suggested_plan()
    :advance => trial.advance()
  }
}

test "no run of edits leaves a trial that couldn't be opened again" (steps: [Edit; 8]) {
  var trial = bushing()
  for step in steps {
    make(edit trial, step)
    expect Trial.read(json.encode(trial)) == some(trial)
  }
}
