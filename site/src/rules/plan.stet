// The corrections that are being tried. A plan never touches the measurements.
import json { Json }
import ./dimension { Kind }
import ./units { Mm, Percent }

// Past this depth it's a new insert, and not a correction.
pub const deepest: Mm = 10

// Steel to take off. A negative removal is steel to add, which means welding.
pub type Removal = Mm where -deepest <= it <= deepest

// What the press adds to the shrinkage. Packing harder makes it negative, and the parts larger.
pub type ProcessChange = Percent where -1 <= it <= 1

pub data Plan {
  // By the dimension's id and the cavity. Steel that's left alone has no entry.
  removals: Map<(Int, Int), Removal> = Map(),
  process: ProcessChange = 0,
  // Each dimension's id and cavity that the customer is asked to accept as it comes out.
  requests: Set<(Int, Int)> = Set(),
}

pub Plan is Json { requests as "concessions" }

pub fn Plan.removal(self, id: Int, cavity: Int) -> Mm { @removals.get((id, cavity)) else 0 }

// The removal that all these cavities have, if they have the same.
pub fn Plan.shared_removal(self, id: Int, cavities: [Int]) -> Mm? {
  first = @removal(id, try cavities.first())
  if cavities.all(cavity => @removal(id, cavity) == first) { first } else { none }
}

pub fn Plan.set_removal(edit self, id: Int, cavities: [Int], removal: Removal) {
  claim every other: Int {
    every cavity: Int {
      if other != id or not cavities.has(cavity) {
        @removal(other, cavity) == old @removal(other, cavity)
      }
    }
  }

  claim every cavity in cavities { @removal(id, cavity) == removal }

  for cavity in cavities {
    if removal == 0 {
      _ = @removals.swap_remove((id, cavity))
    } else {
      @removals[(id, cavity)] = removal
    }
  }
}

pub fn Plan.has_request(self, id: Int, cavity: Int) -> Bool { @requests.has((id, cavity)) }

pub fn Plan.set_request(edit self, id: Int, cavities: [Int], is_requested: Bool) {
  claim every other: Int {
    every cavity: Int {
      if other != id or not cavities.has(cavity) {
        @has_request(other, cavity) == old @has_request(other, cavity)
      }
    }
  }

  claim every cavity in cavities { @has_request(id, cavity) == is_requested }

  for cavity in cavities {
    if is_requested { @requests.add((id, cavity)) } else { @requests.swap_remove((id, cavity)) }
  }
}

pub fn Plan.clear_steel(edit self, id: Int) { @removals.retain((place, _) => place.0 != id) }

pub fn Plan.is_empty(self) -> Bool { self == Plan {} }

// Plastic fills whatever room the steel gives up. So removing steel makes an outer dimension grow
// and a hole shrink, and the same goes for the steel's own size.
pub fn growth_from(kind: Kind, removal: Mm) -> Mm {
  claim if removal > 0 {
    if kind == :outer { result > 0 } else { result < 0 }
  }

  claim result == removal or result == -removal

  if kind == :outer { removal } else { -removal }
}

// The steel to remove so that a dimension's steel size grows by `growth`.
pub fn removal_for(kind: Kind, growth: Mm) -> Mm {
  claim growth_from(kind, result) == growth

  if kind == :outer { growth } else { -growth }
}

pub table Work | label: Str {
  cut          | "Cut"
  weld         | "Weld"
}

pub fn work_for(removal: Mm) -> Work? {
  claim (result == some(:cut)) == (removal > 0)
  claim (result == some(:weld)) == (removal < 0)

  if removal == 0 { return none }
  if removal > 0 { Work.cut } else { Work.weld }
}

test "a larger part is a cut, but a larger hole is a weld" {
  expect work_for(removal_for(:outer, 0.05)) == some(:cut)
  expect work_for(removal_for(:outer, -0.05)) == some(:weld)
  expect work_for(removal_for(:hole, 0.05)) == some(:weld)
  expect work_for(removal_for(:hole, -0.05)) == some(:cut)
}

test "a correction that's set back to nothing leaves an empty plan" {
  var plan = Plan {}
  plan.set_removal(1, [1, 3], 0.05)
  expect plan.removal(1, 3) == 0.05 and plan.removal(1, 2) == 0 and plan.removal(2, 3) == 0
  expect plan.shared_removal(1, [1, 3]) == some(0.05) and plan.shared_removal(1, [1, 2]) is none
  plan.set_removal(1, [1, 2, 3], 0)
  expect plan.is_empty()
}
