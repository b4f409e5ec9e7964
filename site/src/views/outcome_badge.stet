import ../rules/review { Outcome }

pub view OutcomeBadge(outcome: Outcome) {
  <span class="badge {outcome.tone}">{outcome.label}</span>
}
