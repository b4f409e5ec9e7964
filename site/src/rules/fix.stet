// The ways to settle a miss, and the reasons that one of them may be closed.
import ./forecast { Forecast }
import ./plan { ProcessChange, Removal, work_for }

// Work on the steel of the dimension `source`. It replaces whatever was planned there.
pub data SteelWork { source: Int, cavities: List<Int>, removal: Removal }

pub fn SteelWork.is_weld(self) -> Bool { work_for(@removal) == some(:weld) }

// Asks the customer to accept the dimension `id` as it comes out in these cavities.
pub data Request { id: Int, cavities: List<Int> }

pub type Fix = steel(SteelWork) | process(ProcessChange) | request(Request)

// The steel of `source` would move the dimension that's named, in cavities where that's doubtful.
pub data Hold { source: Int, name: Text, cavities: List<Int> }

pub type Obstacle =
  // The fix would work, but it would harm the dimension that's named.
  | harms(fix: Fix, name: Text)
  // A linked dimension has no samples in this cavity, so nobody can say that the work is safe.
  | unmeasured(work: SteelWork, name: Text, cavity: Int)
  // The shots are spread wider than the limits.
  | scatter(cavities: List<Int>)
  | too_deep(cavities: List<Int>)
  | no_steel
  | doubtful_steel(Hold)
  | beyond_process
  | critical
  // The customer has already answered for these cavities.
  | answered(cavities: List<Int>)
  // The dimension is doubtful in these cavities, so the limits that it needs aren't known.
  | doubtful_limits(cavities: List<Int>)

pub type Advice = open(Fix) | closed(Obstacle)

pub fn applied(before: Forecast, fix: Fix) -> Forecast {
  claim result.shrinkage == before.shrinkage
  claim match fix {
    :steel(work) => every it in work.cavities {
      result.plan.removal(work.source, it) == work.removal
    }
    :process(change) => result.plan.process == change
    :request(request) => every it in request.cavities { result.plan.has_request(request.id, it) }
  }

  // Nothing else in the plan changes.
  claim fix is :process(_) or result.plan.process == before.plan.process
  claim every id: Int {
    every cavity: Int {
      (fix is :steel(work) and work.source == id and work.cavities.has(cavity))
        or result.plan.removal(id, cavity) == before.plan.removal(id, cavity)
    }
  }

  claim every id: Int {
    every cavity: Int {
      (fix is :request(request) and request.id == id and request.cavities.has(cavity))
        or result.plan.has_request(id, cavity) == before.plan.has_request(id, cavity)
    }
  }

  var after = copy before
  match fix {
    :steel(work) => after.plan.set_removal(work.source, work.cavities, work.removal)
    :process(change) => after.plan.process = change
    :request(request) => after.plan.set_request(request.id, request.cavities, true)
  }

  after
}

// The fix, for just those of its cavities that are still unsettled.
pub fn needed_part(fix: Fix, unsettled: [Int]) -> Fix? {
  cavities: List<Int> = match fix {
    :steel(work) => work.cavities.filter(it => unsettled.has(it))
    :process(_) => unsettled
    :request(request) => request.cavities.filter(it => unsettled.has(it))
  }

  if cavities.is_empty() { return none }
  match fix {
    :steel(work) => Fix.steel(SteelWork { ..work, cavities })
    :process(_) => fix
    :request(request) => Fix.request(Request { ..request, cavities })
  }
}
