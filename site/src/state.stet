// The trial that's open, which is saved in the browser, and all that's worked out from it.
import storage
import extra/undo
import ./example
import ./rules/doubt
import ./rules/fix { Fix }
import ./rules/gap
import ./rules/jobs { jobs_in }
import ./rules/plan { Plan }
import ./rules/review
import ./rules/trial { Trial, is_safely_corrected }

// This isn't a constant, since the prover can't tell that one keeps a Trial's claims.
live first_trial = example.sensor_cover()

// An Undo would erase what another tab has done, so its changes end this tab's history.
live store =
  storage.slot("trial", @first_trial, from_text: Trial.read, on.outside_change: forget_history())

pub live trial = @store.value
pub live setup = @trial.setup
pub live dimensions = @trial.dimensions
pub live forecast = @trial.forecast()
pub live failures = review.failures(@dimensions, @forecast)
pub live tally = review.tally(@dimensions, @failures)
pub live doubts = doubt.doubts(@dimensions)
pub live odd_gaps = gap.odd_gaps(@dimensions)
pub live covered_dimensions = @dimensions.filter(it => not @forecast.covered_misses(it).is_empty())
pub live jobs = jobs_in(@trial.plan, @dimensions, @setup.cavity_numbers())

pub live is_example = @setup == @first_trial.setup and @dimensions == @first_trial.dimensions
pub live is_unreadable = @store.is_unreadable

var chosen_id: Int? = none

// The dimension that's being worked on. It's the first until another is chosen, or if that's gone.
pub live chosen = @dimensions.first_where(it => some(it.id) == @chosen_id) else @dimensions.first()

pub fn choose(id: Int) { @chosen_id = id }

var history = undo.History<Trial>.new(max_steps: 200)

// The slider that's being dragged. All its moves make one step of the history.
var gesture: Text? = none

pub live can_undo = @history.can_undo()
pub live can_redo = @history.can_redo()

// Every edit comes through here, so every edit is saved and can be undone.
pub fn save(take changed: Trial, slider: Text? = none) {
  claim before keep(kept) { identical(kept, changed) }
  claim if changed != old @trial { keep called }

  if changed == @trial { return }
  if slider is none or slider != @gesture { @history.record(@trial) }
  @gesture = slider
  keep(changed)
}

// A claim can't name the slot's own method, so it names this.
fn keep(kept: Trial) { @store.set(kept) }

pub fn end_drag() { @gesture = none }

pub fn change(make_change: fn(edit Trial), slider: Text? = none) {
  var changed = copy @trial
  make_change(edit changed)
  save(changed, slider: slider)
}

pub fn change_plan(make_change: fn(edit Plan), slider: Text? = none) {
  var plan = copy @trial.plan
  make_change(edit plan)
  change(it => it.set_plan(plan), slider: slider)
}

// The page's advice gets into the plan only through this and the next, as package.stet requires.
pub fn take_fix(fix: Fix) {
  claim before save(changed, _) { is_safely_corrected(old @trial, changed) }
  claim before save(changed, _) { identical(changed, (old @trial).with_fix(fix)) }
  claim save.calls.size == 1

  save(@trial.with_fix(fix))
}

pub fn take_suggested_plan() {
  claim before save(changed, _) { is_safely_corrected(old @trial, changed) }
  claim before save(changed, _) { identical(changed, (old @trial).with_suggested_plan()) }
  claim save.calls.size == 1

  save(@trial.with_suggested_plan())
}

pub fn undo_edit() {
  var earlier = copy @trial
  if @history.undo(edit earlier) { keep(earlier) }
  end_drag()
}

pub fn redo_edit() {
  var later = copy @trial
  if @history.redo(edit later) { keep(later) }
  end_drag()
}

fn forget_history() {
  @history.clear()
  end_drag()
}
