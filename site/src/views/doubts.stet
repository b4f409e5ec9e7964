// Warns of each doubtful dimension and cavity, with the readings to check.
import ../rules/doubt { Doubt }
import ../rules/units { Length }
import ../state
import ../words

// `children` goes above the list, and says what the warning means on that screen.
pub view Doubts(children: view()) {
  if not state.doubts.is_empty() {
    <div class="doubts">
      children()
      <ul aria-label="Doubtful readings">
        for it in state.doubts key "{it.id} {it.cavity}" { <li>{warning(it)}</li> }
      </ul>
    </div>
  }
}

fn warning(it: Doubt) -> Text {
  figures: List<(Text, Length?)> = [
    ("steel", it.steel),
    ("lower limit", it.lower),
    ("upper limit", it.upper),
  ]
  expected = words.series(figures.filter_map(((name, size)) => "the {name} is {try size}"))
  shots = words.series(it.samples.map(sample => "shot {sample.shot} is {sample.size}"))
  "{it.name} is doubtful in cavity {it.cavity}: {expected}, but {shots}."
}
