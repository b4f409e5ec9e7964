import ./fixtures { measured, with_steel }
import ./units { Length }

fn diagnosis_of(cavities: List<List<Length>>, steel: List<Length> = []) -> Diagnosis {
  diagnose(with_steel(measured(1, :outer, 9.95, 10.05, cavities), steel)) else panic("no samples")
}

test "one bad cavity is a local error, and none of it is blamed on the others" {
  found = diagnosis_of([[10], [10], [9.8], [10]])
  expect found.common == 0 and not found.has_common_error()
  expect found.cavities.map(it => it.local) == [0, 0, -0.2, 0]
  expect found.odd_cavities().map(it => it.cavity) == [3]
}

test "a common error and a local one are told apart in the same dimension" {
  found = diagnosis_of([[9.91, 9.93], [9.93], [10.02]])
  expect found.common == -0.07 and found.has_common_error()
  expect found.cavities.map(it => it.local) == [-0.01, 0, 0.09]
  expect found.odd_cavities().map(it => it.cavity) == [3]
}

test "an odd cavity is put down to its steel only if that's off the same way" {
  cases: List<(Length, Bool)> = [(9.96, true), (10.05, false), (10.15, false)]
  for (steel, is_explained) in cases {
    [odd] = diagnosis_of([[10], [10], [9.9]], steel: [10.05, 10.05, steel]).odd_cavities()
      else panic("one cavity is odd")
    expect odd.is_explained_by_steel() == some(is_explained)
  }

  expect diagnosis_of([[10], [10], [9.9]]).cavities[2].is_explained_by_steel() is none
}

test "a cavity is unstable once its shots are spread wider than the limits" {
  found = diagnosis_of([[9.95, 10.05], [9.95, 10.051]])
  expect found.unstable_cavities().map(it => it.cavity) == [2]
}

expect diagnose(measured(1, :outer, 9, 11, [])) is none
