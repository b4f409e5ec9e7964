// A sketch of a section through the mold, which shows where steel comes off or goes on.
import ../rules/dimension { Kind }
import ../rules/plan { growth_from, work_for }
import ../rules/units { Mm }

// The sketch is 160 wide, and the dimension runs between two faces this far from its edges.
const inset = 44

// How far a face is drawn to move. It isn't to scale, since a real cut would be too thin to see.
const travel = 12

pub view Section(kind: Kind, removal: Mm) {
  live growth = growth_from(kind, removal)
  live face = if @growth > 0 {
    inset - travel
  } else if @growth < 0 {
    inset + travel
  } else {
    inset
  }

  live outside = if kind == :outer { "steel" } else { "plastic" }
  live inside = if kind == :outer { "plastic" } else { "steel" }

  <svg viewBox="0 0 160 72" role="img" aria-label={describe(kind, removal)}>
    <rect class={material(kind == :outer)} x="0" y="0" width="160" height="52" rx="3"/>
    <rect class={material(kind == :hole)} x={inset} y="0" width={160 - 2 * inset} height="52"/>
    if work_for(removal) is some(work) {
      left = min(@face, inset)
      for x in [left, 160 - left - travel] {
        <rect class="band {work.name}" x={x} y="0" width={travel} height="52"/>
      }
    }
    <text x="16" y="29">{@outside}</text>
    <text x="80" y="29">{@inside}</text>
    <text x="144" y="29">{@outside}</text>
    <path class="arrow" d="M{@face} 55v14M{160 - @face} 55v14M{@face} 62H{160 - @face}"/>
    <path class="head" d="M{@face} 62l6 -2.5v5zM{160 - @face} 62l-6 -2.5v5z"/>
  </svg>
}

fn material(is_steel: Bool) -> Literal {
  if is_steel { "steel" } else { "plastic" }
}

fn describe(kind: Kind, removal: Mm) -> Text {
  subject = if kind == :outer { "the part" } else { "the hole" }
  work = work_for(removal) else return "A section through {subject}"
  "A {work.name} makes {subject} {if growth_from(kind, removal) > 0 { "larger" } else { "smaller" }}"
}

expect describe(:outer, 0.1) == "A cut makes the part larger"
expect describe(:hole, 0.1) == "A cut makes the hole smaller"
expect describe(:hole, -0.1) == "A weld makes the hole larger"
