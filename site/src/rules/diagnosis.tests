import ./dimension { Sample }
import ./fixtures { measured, with_steel }

fn diagnosis_of(cavities: List<List<Length>>, steel: List<Length> = []) -> Diagnosis {
  diagnose(with_steel(measured(1, :outer, 9.95, 10.05, cavities), steel)) else panic("no samples")
}

test "one bad cavity is a local error, and none of it is blamed on the others" {
  found = diagnosis_of([[10], [10], [9.8], [10]])
  expect found.common == 0 and not found.has_common_error()
  expect found.cavities.map(it => it.local) == [0, 0, -0.2, 0]
  expect found.local_errors().map(it => it.cavity) == [3]
}

test "a common error and a local one are told apart in the same dimension" {
  found = diagnosis_of([[9.91, 9.93], [9.93], [10.02]])
  expect found.common == -0.07 and found.has_common_error()
  expect found.cavities.map(it => it.local) == [-0.01, 0, 0.09]
  expect found.local_errors().map(it => it.cavity) == [3]
}

test "a local error is put down to its steel only if that's off the same way" {
  cases: List<(Length, Bool)> = [(9.96, true), (10.05, false), (10.15, false)]
  for (steel, is_explained) in cases {
    [local] = diagnosis_of([[10], [10], [9.9]], steel: [10.05, 10.05, steel]).local_errors()
      else panic("one cavity has a local error")
    expect local.is_explained_by_steel() == some(is_explained)
  }

  expect diagnosis_of([[10], [10], [9.9]]).cavities[2].is_explained_by_steel() is none
}

test "a cavity is unstable once its shots are spread wider than the limits" {
  expect unstable_cavities(measured(1, :outer, 9.95, 10.05, [[9.95, 10.05], [9.95, 10.051]])) == [2]
}

expect diagnose(measured(1, :outer, 9, 11, [])) is none

// In microns, from a steel size of 10.050 and a part of 10.
type Error = Int where -200 <= it <= 200
type Slip = in_steel | in_shot | in_shot_with_no_steel
data Cavity { steel: Error?, part: Error?, slip: Slip? }

test "the errors and the typical steel are what they'd be if the doubtful cavities were blank" (
  cavities: [Cavity; 5],
) {
  var typed = measured(1, :outer, 9.95, 10.05, [])
  var blank = copy typed
  for at, it in cavities {
    cavity = at + 1
    (steel, part): (Int?, Int?) = match it.slip {
      none => (it.steel, it.part)
      some(:in_steel) => (some(90_000), it.part else 0)
      some(:in_shot) => (it.steel else 0, some(-9000))
      some(:in_shot_with_no_steel) => (none, some(9000))
    }

    add_readings(edit typed, cavity, steel, part)
    if it.slip is none { add_readings(edit blank, cavity, steel, part) }
  }

  expect diagnose(typed) == diagnose(blank)
}

fn add_readings(edit dimension: Dimension, cavity: Int, steel: Int?, part: Int?) {
  if steel is some(error) { dimension.steel_sizes[cavity] = Mm.units(10_050 + error) }
  if part is some(error) {
    dimension.samples.push(Sample { cavity, shot: 1, size: Mm.units(10_000 + error) })
  }
}
