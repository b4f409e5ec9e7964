// The trial that a first visit shows. Each of its dimensions needs a different kind of answer.
import ./rules/dimension { Dimension, Limits, Link }
import ./rules/trial { Setup, Trial }
import ./rules/units { Length, fine }

// A row for each cavity, with its steel size and then its three shots.
type Readings = List<[Length; 4]>

fn add(edit trial: Trial, dimension: Dimension, readings: Readings) {
  trial.define(dimension)
  for index, row in readings {
    trial.set_steel(dimension.id, index + 1, row[0])
    for shot in 1..=3 {
      trial.set_shot(dimension.id, index + 1, shot, fine(row[shot]))
    }
  }
}

pub fn sensor_cover() -> Trial {
  var trial = Trial(Setup { mold: "DG-2417", part: "Sensor cover", material: "PC/ABS" })
  add_outline(edit trial)
  add_height(edit trial)
  add_details(edit trial)
  trial
}

// The plastic shrank more than was planned, which the press can make up for along the length. The
// width was left small on purpose, to be cut to size.
fn add_outline(edit trial: Trial) {
  outer_width = Dimension {
    id: 1,
    name: "Outer width",
    kind: :outer,
    limits: Limits { lower: 41.95, upper: 42.05 },
    steel_name: "Cavity side walls",
  }

  add(edit trial, outer_width, [
    [42.150, 41.884, 41.892, 41.889],
    [42.153, 41.896, 41.888, 41.899],
    [42.148, 41.881, 41.890, 41.885],
    [42.151, 41.893, 41.886, 41.897],
  ])

  inner_width = Dimension {
    id: 2,
    name: "Inner width",
    kind: :hole,
    limits: Limits { lower: 37.94, upper: 38.06 },
    steel_name: "Core side walls",
  }

  add(edit trial, inner_width, [
    [38.210, 37.972, 37.981, 37.976],
    [38.212, 37.979, 37.970, 37.984],
    [38.208, 37.968, 37.977, 37.973],
    [38.211, 37.980, 37.974, 37.971],
  ])

  wall = Dimension {
    id: 3,
    name: "Side wall",
    kind: :outer,
    limits: Limits { lower: 1.94, upper: 2.06 },
    links: [Link { source: 1, share: 50 }, Link { source: 2, share: 50 }],
  }

  add(edit trial, wall, [
    [1.970, 1.956, 1.955, 1.958],
    [1.971, 1.959, 1.960, 1.957],
    [1.970, 1.957, 1.956, 1.955],
    [1.970, 1.956, 1.957, 1.962],
  ])

  length = Dimension {
    id: 4,
    name: "Overall length",
    kind: :outer,
    limits: Limits { lower: 85.92, upper: 86.08 },
    steel_name: "Cavity end walls",
  }

  add(edit trial, length, [
    [86.432, 85.894, 85.908, 85.901],
    [86.435, 85.905, 85.897, 85.912],
    [86.430, 85.890, 85.903, 85.896],
    [86.433, 85.907, 85.899, 85.893],
  ])
}

// Cutting the height would thicken a floor that has no room left.
fn add_height(edit trial: Trial) {
  height = Dimension {
    id: 5,
    name: "Height",
    kind: :outer,
    limits: Limits { lower: 11.95, upper: 12.05 },
    steel_name: "Cavity floor",
  }

  add(edit trial, height, [
    [12.005, 11.929, 11.934, 11.931],
    [12.007, 11.935, 11.930, 11.933],
    [12.004, 11.928, 11.932, 11.927],
    [12.006, 11.933, 11.929, 11.936],
  ])

  floor = Dimension {
    id: 6,
    name: "Floor thickness",
    kind: :outer,
    limits: Limits { lower: 1.45, upper: 1.55 },
    is_critical: true,
    links: [Link { source: 5, share: 100 }],
  }

  add(edit trial, floor, [
    [1.551, 1.540, 1.543, 1.541],
    [1.553, 1.544, 1.541, 1.543],
    [1.550, 1.539, 1.542, 1.540],
    [1.552, 1.543, 1.540, 1.544],
  ])
}

// One cavity's latch core was ground too small, and one boss has a bad shot behind a good
// average.
fn add_details(edit trial: Trial) {
  slot = Dimension {
    id: 7,
    name: "Latch slot",
    kind: :hole,
    limits: Limits { lower: 6, upper: 6.06 },
    steel_name: "Latch core",
    is_critical: true,
  }

  add(edit trial, slot, [
    [6.066, 6.027, 6.031, 6.029],
    [6.068, 6.032, 6.028, 6.030],
    [5.998, 5.959, 5.963, 5.961],
    [6.065, 6.026, 6.030, 6.027],
  ])

  boss = Dimension {
    id: 8,
    name: "Screw boss",
    kind: :outer,
    limits: Limits { lower: 5, upper: 5.08 },
    steel_name: "Boss pocket",
  }

  add(edit trial, boss, [
    [5.072, 5.036, 5.044, 5.040],
    [5.037, 5.012, 4.991, 5.009],
    [5.070, 5.034, 5.041, 5.037],
    [5.073, 5.043, 5.038, 5.045],
  ])
}
