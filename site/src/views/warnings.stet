// Warns of sizes that may have been mistyped. Each view's `children` go above its list, and say
// what the warning means on that screen.
import ../rules/doubt { Doubt }
import ../rules/gap { OddGap }
import ../rules/units { Length }
import ../state
import ../words

// Each doubtful dimension and cavity, with the readings to check.
pub view Doubts(children: view()) {
  <Warnings class="doubts" label="Doubtful readings" lines={state.doubts.map(doubt_words)}>
    children()
  </Warnings>
}

// Each cavity whose gap stands apart from the rest of its dimension's.
pub view OddGaps(children: view()) {
  <Warnings class="odd-gaps" label="Odd gaps" lines={state.odd_gaps.map(gap_words)}>
    children()
  </Warnings>
}

view Warnings(label: Str, lines: List<Text>, children: view(), ...div) {
  if not lines.is_empty() {
    <div ...>
      children()
      <ul aria-label={label}>
        for i, line in lines key i { <li>{line}</li> }
      </ul>
    </div>
  }
}

fn doubt_words(it: Doubt) -> Text {
  figures: List<(Text, Length?)> = [
    ("steel", it.steel),
    ("lower limit", it.lower),
    ("upper limit", it.upper),
  ]
  expected = words.series(figures.filter_map(((name, size)) => "the {name} is {try size}"))
  shots = words.series(it.samples.map(sample => "shot {sample.shot} is {sample.size}"))
  "{it.name} is doubtful in cavity {it.cavity}: {expected}, but {shots}."
}

fn gap_words(it: OddGap) -> Text {
  "{it.name} has a gap of {it.gap} in cavity {it.cavity}, against a median of {it.median}. Check the steel size and the shots before any work."
}
