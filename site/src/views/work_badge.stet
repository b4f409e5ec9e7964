import ../rules/plan { work_for }
import ../rules/units { Mm }

// Says whether a removal is a cut or a weld, and how deep. It draws nothing for no work.
pub view WorkBadge(removal: Mm) {
  if work_for(removal) is some(work) {
    <span class="badge number work-{work.name}">"{work.label} {removal.abs()}"</span>
  }
}
