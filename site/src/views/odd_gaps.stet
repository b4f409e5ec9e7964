// Warns of each cavity whose gap stands apart from the rest of its dimension's.
import ../rules/gap { OddGap }
import ../state

// `children` goes above the list, and says what the warning means on that screen.
pub view OddGaps(children: view()) {
  if not state.odd_gaps.is_empty() {
    <div class="odd-gaps">
      children()
      <ul aria-label="Odd gaps">
        for it in state.odd_gaps key "{it.id} {it.cavity}" { <li>{warning(it)}</li> }
      </ul>
    </div>
  }
}

fn warning(it: OddGap) -> Text {
  "{it.name} has a gap of {it.gap} in cavity {it.cavity}, against a median of {it.median}. Check the steel size and the shots before any work."
}
