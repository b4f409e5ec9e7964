import ./rules/fixtures { measured, with_steel }
import ./rules/units { Length }

fn said(cavities: List<List<Length>>, steel: List<Length> = []) -> List<Text> {
  length = with_steel(measured(1, :outer, 9.95, 10.05, cavities), steel)
  findings(length, Setup { cavities: cavities.size })
}

test "a cavity whose steel matches the rest is put down to its gate or its cooling" {
  expect said([[10], [10], [9.9]], steel: [10.05, 10.05, 10.05]) == [
    "No common error: the typical cavity runs near the middle of the limits.",
    "Local error: cavity 3 runs 0.100 under the typical one. Its steel doesn’t account for that, so check its gate and cooling before any cut.",
  ]
}

test "with one or two cavities, none is blamed" {
  expect said([[10.06]]) == ["The parts average 0.060 over the middle of the limits."]
  expect said([[10], [9.9]])[1] == "Local error: cavities 1 and 2 are 0.100 apart."
}

test "scatter, typing slips and missing cavities are pointed out" {
  expect said([[9.9, 10.1], [], []], steel: [100.5]) == [
    "Cavity 1 scatters by 0.200 from shot to shot, which is wider than the limits.",
    "In cavity 1 the steel and the parts differ by over 10%, so check for a typing slip.",
    "There are no samples from cavities 2 and 3.",
  ]
  expect said([[]]) == ["No part has been measured for this dimension yet."]
}

test "a slip that only the limits show isn't put down to the steel" {
  expect said([[1]])
    == ["In cavity 1 a limit and the parts differ by over 10%, so check for a typing slip."]
}
