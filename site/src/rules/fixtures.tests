// Small dimensions for the rules' tests to start from.
import ./dimension { Answer, Dimension, Kind, Limits, Sample }
import ./fix { Fix, Request, SteelWork }
import ./forecast { Forecast }
import ./plan { Plan }
import ./trial { Trial }
import ./units { FineLength, Length, Mm }

// A dimension with steel of its own, and a list of shots for each cavity.
pub fn measured(
  id: Int,
  kind: Kind,
  lower: Length,
  upper: Length,
  cavities: List<List<Length>>,
) -> Dimension {
  var samples = List<Sample>()
  for cavity, shots in cavities {
    for shot, size in shots {
      samples.push(Sample { cavity: cavity + 1, shot: shot + 1, size })
    }
  }

  limits = Limits { lower, upper }
  Dimension { id, name: "Size {id}", kind, limits, steel_name: "Insert {id}", samples }
}

pub fn with_steel(take dimension: Dimension, sizes: List<Length>) -> Dimension {
  for index, size in sizes { dimension.steel_sizes[index + 1] = size }
  dimension
}

// Enters a whole row. Any shots after the last of `shots` are cleared.
pub fn record(edit trial: Trial, id: Int, cavity: Int, steel: Length?, shots: [FineLength?]) {
  trial.set_steel(id, cavity, steel)
  for shot in 1..=trial.setup.shots {
    trial.set_shot(id, cavity, shot, shots.get(shot - 1) else none)
  }
}

pub fn grant(lower: Length, upper: Length) -> Answer { :granted(Limits { lower, upper }) }

pub fn with_answer(take dimension: Dimension, cavities: List<Int>, answer: Answer) -> Dimension {
  for cavity in cavities { dimension.answers[cavity] = answer }
  dimension
}

pub fn request(id: Int, cavities: List<Int>) -> Fix { :request(Request { id, cavities }) }

// No plan, and then one for each kind of fix, for a part with two dimensions and two cavities.
pub fn plans() -> List<Plan> {
  var worked = Plan {}
  worked.set_removal(1, [1], 0.1)
  worked.set_removal(1, [2], -0.1)
  [
    Plan {},
    worked,
    Plan { process: 0.1 },
    Plan { requests: Set.of([(1, 1), (1, 2), (2, 1), (2, 2)]) },
  ]
}

// No shrinkage and no plan.
pub const untouched = Forecast { shrinkage: 0 }

// Work on the first dimension's steel, in the first cavity.
pub fn first_steel(removal: Mm) -> Fix { :steel(SteelWork { source: 1, cavities: [1], removal }) }
