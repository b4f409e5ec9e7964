// Everything that's known about one mold trial, and the edits that can be made to it.
import json { Json }
import ./dimension { Answer, Dimension, Sample }
import ./doubt { keeps_waiting_requests }
import ./fix { Fix, applied }
import ./forecast { Forecast, Shrinkage, finished_steel }
import ./plan { Plan, ProcessChange, Removal }
import ./process_search { ProcessRange }
import ./review { failures }
import ./safety { is_safe_change, objection_to }
import ./shrinkage
import ./suggested_plan { settle_all }
import ./units { FineLength, Length }

pub const max_shots = 10

pub type CavityCount = Int where 1 <= it <= 128, "must be from 1 to 128"
pub type ShotCount = Int where 1 <= it <= max_shots, "must be from 1 to 10"
pub type Round = Int where 0 <= it <= 99, "must be from 0 to 99"

pub data Setup {
  mold: Text = "",
  part: Text = "",
  material: Text = "",
  // The 1 of "T1".
  round: Round = 1,
  cavities: CavityCount = 4,
  shots: ShotCount = 3,
  // The shrinkage that the steel was sized for.
  planned_shrinkage: Shrinkage = 0.5,
  process_range: ProcessRange = 0.1,
}

pub fn Setup.cavity_numbers(self) -> List<Int> { List.filled_by(@cavities, index => index + 1) }

pub fn Setup.has_cavity(self, cavity: Int) -> Bool { 1 <= cavity <= @cavities }

pub fn Setup.has_place_for(self, sample: Sample) -> Bool {
  @has_cavity(sample.cavity) and 1 <= sample.shot <= @shots
}

fn Setup.has_room_for(self, dimension: Dimension) -> Bool {
  dimension.samples.all(sample => @has_place_for(sample))
    and dimension.steel_sizes.all((cavity, _) => @has_cavity(cavity))
}

pub type Trial {
  pub readonly setup: Setup,
  pub readonly dimensions: List<Dimension>,
  pub readonly plan: Plan = Plan {},
}
  claim @dimensions.all(it => it.is_rounded_to_its_limits())
  // A size that had no cell would be hidden, and a saved trial that has one is refused.
  claim @dimensions.all(it => @setup.has_room_for(it))

pub Trial is Json {
  is_saved = true
  version = 2

  fn upgrade(take old: TrialV1) -> Trial {
    var plan = Plan { removals: old.plan.removals, process: old.plan.process }
    for id in old.plan.concessions { plan.set_request(id, old.setup.cavity_numbers(), true) }
    Trial { setup: old.setup, dimensions: old.dimensions, plan }
  }
}

// A trial as it was saved when a concession covered every cavity of its dimension.
type TrialV1 { setup: Setup, dimensions: List<Dimension>, plan: PlanV1 = PlanV1 {} }
  claim @dimensions.all(it => it.is_rounded_to_its_limits() and @setup.has_room_for(it))

data PlanV1 {
  removals: Map<(Int, Int), Removal> = Map(),
  process: ProcessChange = 0,
  concessions: Set<Int> = Set(),
}

pub TrialV1 is Json

pub fn Trial.new(take setup: Setup) -> Trial { Trial { setup, dimensions: [] } }

pub fn Trial.dimension(self, id: Int) -> read Dimension? {
  @dimensions.first_where(it => it.id == id)
}

pub fn Trial.unused_id(self) -> Int {
  var id = 1
  while @dimension(id) is not none { id += 1 }
  id
}

// Until steel and parts have both been measured, the planned shrinkage stands in for the estimate.
pub fn Trial.forecast(self) -> Forecast {
  claim identical(result.plan, @plan)
  claim result.shrinkage == (shrinkage.of_part(@dimensions) else @setup.planned_shrinkage)

  Forecast { shrinkage: shrinkage.of_part(@dimensions) else @setup.planned_shrinkage, plan: @plan }
}

// Rounding never passes a bad part, or fails a good one.
pub proof fn a_shot_is_judged_as_entered(trial: Trial, dimension: Dimension, sample: Sample) {
  require trial.dimensions.has(dimension) and dimension.samples.has(sample)

  spec limits = dimension.limits
  spec is_outside =
    not (1000 * limits.lower.units <= sample.entered().units <= 1000 * limits.upper.units)
  claim limits.accepts(sample.size) == not is_outside
  claim if is_outside and failures(trial.dimensions, trial.forecast()) returns lines {
    any line in lines {
      line.id == dimension.id and line.sample == sample and line.miss != 0
    }
  }
}

// Trying a correction never changes a measurement.
pub fn Trial.set_plan(edit self, take plan: Plan) {
  claim identical(@dimensions, old @dimensions)

  @plan = plan
}

// Only the plan differs, and each trial is judged by the forecast that the page would show for it.
pub spec fn is_safely_corrected(before: Trial, after: Trial) -> Bool {
  identical(after.setup, before.setup)
    and identical(after.dimensions, before.dimensions)
    and is_safe_change(before.dimensions, before.forecast(), after.forecast())
}

// The fix is checked again, since the plan may have changed since it was offered.
pub fn Trial.with_fix(self, fix: Fix) -> Trial {
  claim is_safely_corrected(self, result)
  claim if objection_to(@dimensions, @forecast(), fix) is none {
    identical(result.plan, applied(@forecast(), fix).plan)
  } else {
    identical(result, self)
  }

  forecast = @forecast()
  if objection_to(@dimensions, forecast, fix) is not none { return self }
  Trial { ..self, plan: applied(forecast, fix).plan }
}

pub fn Trial.with_suggested_plan(self) -> Trial {
  claim is_safely_corrected(self, result)
  claim keeps_waiting_requests(@dimensions, @forecast(), result.forecast())
  claim identical(result.plan, settle_all(@dimensions, @forecast(), @setup.process_range).plan)

  Trial { ..self, plan: settle_all(@dimensions, @forecast(), @setup.process_range).plan }
}

// How many measurements are in cavities or shots that `setup` doesn't have.
pub fn Trial.readings_outside(self, setup: Setup) -> Int {
  @dimensions.sum(it => {
    it.samples.count(sample => not setup.has_place_for(sample))
      + it.steel_sizes.count((cavity, _) => not setup.has_cavity(cavity))
  })
}

pub fn Trial.set_setup(edit self, take setup: Setup) {
  for edit dimension in @dimensions { drop_readings_outside(edit dimension, setup) }
  @setup = setup
  @drop_loose_ends()
}

// Adds a dimension, or changes what the drawing says about one. That keeps its measurements,
// and the customer's answers unless they were about other limits or another kind.
pub fn Trial.define(edit self, take dimension: Dimension) {
  found = @dimensions.find_where(it => it.id == dimension.id)
  if found is some(at) {
    earlier = @dimensions[at]
    dimension.samples = earlier.samples
    dimension.steel_sizes = earlier.steel_sizes
    is_same = earlier.limits == dimension.limits and earlier.kind == dimension.kind
    dimension.answers = if is_same { earlier.answers } else { Map() }
  }

  dimension.samples =
    dimension.samples.map(it => Sample(it.cavity, it.shot, it.entered(), dimension.limits))
  drop_readings_outside(edit dimension, @setup)
  if found is some(at) { @dimensions[at] = dimension } else { @dimensions.push(dimension) }
  @drop_loose_ends()
}

pub fn Trial.remove(edit self, id: Int) {
  @dimensions.retain(it => it.id != id)
  @drop_loose_ends()
}

// Nothing differs but the steel sizes and samples of the dimension `id`.
spec fn differs_only_in_readings(before: Trial, after: Trial, id: Int) -> Bool {
  identical(after.setup, before.setup)
    and identical(after.plan, before.plan)
    and after.dimensions.size == before.dimensions.size
    and every at, it in after.dimensions {
      was = before.dimensions[at]
      identical(it, was)
        or (it.id == id
          and identical(it, Dimension { ..was, steel_sizes: it.steel_sizes, samples: it.samples }))
    }
}

// Sizes are entered one at a time, so nothing can put back the rest of a row as it once was.
pub fn Trial.set_steel(edit self, id: Int, cavity: Int, size: Length?) {
  require @setup.has_cavity(cavity)
  claim differs_only_in_readings(old self, self, id)
  claim any it in @dimensions { it.id == id and it.steel_sizes.get(cavity) == size }
  claim every at, it in @dimensions {
    was = (old @dimensions)[at]
    identical(it.samples, was.samples) and every other: Int {
      other == cavity or it.steel_sizes.get(other) == was.steel_sizes.get(other)
    }
  }

  edit sizes = @dimensions[@position_of(id)].steel_sizes
  if size is some(steel) { sizes[cavity] = steel } else { _ = sizes.swap_remove(cavity) }
}

pub fn Trial.set_shot(edit self, id: Int, cavity: Int, shot: Int, entered: FineLength?) {
  require @setup.has_cavity(cavity) and 1 <= shot <= @setup.shots
  claim differs_only_in_readings(old self, self, id)
  claim any it in @dimensions {
    it.id == id
      and it.samples.count(sample => sample.is_at(cavity, shot)) == Int(entered is not none)
      and every sample in it.samples {
        not sample.is_at(cavity, shot) or some(sample.entered()) == entered
      }
  }

  claim every at, it in @dimensions {
    was = (old @dimensions)[at]
    identical(it.steel_sizes, was.steel_sizes) and every other: Sample {
      other.is_at(cavity, shot) or it.samples.has(other) == was.samples.has(other)
    }
  }

  edit dimension = @dimensions[@position_of(id)]
  dimension.samples.retain(it => not it.is_at(cavity, shot))
  sample = Sample(cavity, shot, entered else return, dimension.limits)
  later = dimension.samples.find_where(
    it => it.cavity > cavity or (it.cavity == cavity and it.shot > shot)
  )
  dimension.samples.insert(later else dimension.samples.size, sample)
}

fn Trial.position_of(self, id: Int) -> Size {
  @dimensions.find_where(it => it.id == id)
    else panic("a size is entered for a dimension that's there")
}

// Records what the customer said, in place of these cavities' requests. None clears their answers.
pub fn Trial.set_answer(edit self, id: Int, cavities: [Int], answer: Answer?) {
  at = @dimensions.find_where(it => it.id == id) else return
  edit dimension = @dimensions[at]
  given = answer else return dimension.answers.retain((cavity, _) => not cavities.has(cavity))
  if not dimension.can_have(given) { panic("the form only sends an answer that can be given") }
  for cavity in cavities { dimension.answers[cavity] = given }
  @plan.set_request(id, cavities, false)
}

// Starts the next trial, with the steel as the plan leaves it and no parts measured yet.
pub fn Trial.advance(edit self) {
  claim @dimensions.size == old @dimensions.size
  claim every at, it in @dimensions { identical(it.answers, (old @dimensions)[at].answers) }

  for edit dimension in @dimensions {
    var finished = Map<Int, Length>()
    for cavity in @setup.cavity_numbers() {
      size = finished_steel(@plan, dimension, cavity) else continue
      finished[cavity] = Length.of(size) else continue
    }

    dimension.steel_sizes = finished
    dimension.samples.clear()
  }

  @plan = Plan {}
  @setup.round = Round.of(@setup.round + 1) else @setup.round
}

fn drop_readings_outside(edit dimension: Dimension, setup: Setup) {
  dimension.samples.retain(sample => setup.has_place_for(sample))
  dimension.steel_sizes.retain((cavity, _) => setup.has_cavity(cavity))
}

// Drops whatever else refers to a dimension or a cavity that's gone, any answer that its dimension
// can't have, and any request that has been answered.
fn Trial.drop_loose_ends(edit self) {
  ids = @dimensions.map(it => it.id)
  with_steel = @dimensions.filter(it => it.has_own_steel()).map(it => it.id)
  for edit dimension in @dimensions {
    id = dimension.id
    dimension.links.retain(link => link.source != id and with_steel.has(link.source))
    var answers = copy dimension.answers
    answers.retain((cavity, answer) => @setup.has_cavity(cavity) and dimension.can_have(answer))
    @plan.set_request(id, answers.keys(), false)
    dimension.answers = answers
  }

  @plan.removals.retain(((id, cavity), _) => with_steel.has(id) and @setup.has_cavity(cavity))
  @plan.requests.retain(((id, cavity)) => ids.has(id) and @setup.has_cavity(cavity))
  @plan.process = @plan.process.clamp(-@setup.process_range, @setup.process_range)
}

// Reads a saved trial. One that contradicts itself is refused, since mending it could hide a
// sample.
pub fn Trial.read(text: Str) -> Trial? {
  trial = try json.try_decode<Trial>(text)
  var tidied = copy trial
  tidied.drop_loose_ends()
  has_repeats = has_repeat(trial.dimensions.map(it => it.id))
    or trial.dimensions.any(
      it => has_repeat(it.samples.map(sample => (sample.cavity, sample.shot)))
    )
    or trial.dimensions.any(it => has_repeat(it.links.map(link => link.source)))
  if has_repeats or tidied != trial { return none }
  trial
}

fn has_repeat<T: Key + Copy + Owned>(items: [T]) -> Bool { Set.of(items).size < items.size }
