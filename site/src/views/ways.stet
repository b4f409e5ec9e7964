// The ways to settle the dimension on the bench, and the ones that the plan already has.
import icons { Icon }
import ../advice_words { wording }
import ../rules/advice { suggestion_among, ways_to_settle }
import ../rules/dimension { Dimension }
import ../rules/fix { Advice, Fix }
import ../rules/review
import ../state
import ../words

pub view Ways(dimension: Dimension, on.answer: List<Int>) {
  live ways = ways_to_settle(state.dimensions, state.forecast, dimension, state.setup.process_range)
  live best = suggestion_among(@ways, state.dimensions, state.forecast, dimension)

  <div class="stack settling" tabindex="-1">
    <Planned dimension={dimension} on.answer={on.answer(value)}/>
    if not @ways.is_empty() {
      // Pressing a card ends the typing of a size, which can change the cards. They're then drawn
      // afresh, so that the release doesn't take a fix that nobody has read.
      <ul key={@ways} class="ways" aria-label="Ways to settle {dimension.name}">
        for i, advice in @ways key i {
          <Way advice={advice} dimension={dimension} is_best={@best == some(i)}/>
        }
      </ul>
    }
  </div>
}

view Way(advice: Advice, dimension: Dimension, is_best: Bool) {
  live said = wording(advice, dimension, state.trial)

  // The cards move up once one is taken, so the second half of a double click would take another.
  fn take_up(fix: Fix, clicks: Int) {
    claim never uses state.save except [state.take_fix]
    claim before state.take_fix(taken) { identical(taken, fix) }
    claim state.take_fix.calls.size == if clicks > 1 { 0 } else { 1 }

    if clicks > 1 { return }
    state.take_fix(fix)
  }

  <li class.closed={advice is :closed(_)}>
    <b><Icon name={icon_for(advice)}/>{@said.title}</b>
    <small>{@said.detail}</small>
    if advice is :open(fix) {
      <button
        class="small"
        class.best={is_best}
        aria-label="Try: {@said.title}. {@said.detail}"
        on.click={take_up(fix, event.click_count)}
      >
        if is_best { "Try the suggestion" } else { "Try this" }
      </button>
    }
  </li>
}

fn icon_for(advice: Advice) -> icons.Drawing {
  match advice {
    :open(:steel(work)) => if work.is_weld() { icons.flame } else { icons.drill }
    :open(:process(_)) => icons.gauge
    :open(:request(_)) => icons.handshake
    :closed(_) => icons.ban
  }
}

view Planned(dimension: Dimension, on.answer: List<Int>) {
  live has_steel_work = state.trial.plan.removals.any(((id, _), _) => id == dimension.id)

  // A request stays in the plan, to be withdrawn, even where it has no miss left to cover.
  live requested =
    state.setup.cavity_numbers().filter(it => state.forecast.is_requested(dimension, it))
  live covered = state.forecast.covered_cavities(dimension)
  live is_in_limits =
    not dimension.samples.is_empty() and state.forecast.misses(dimension).is_empty()

  <div class="row planned">
    if @is_in_limits {
      <span class="status success">
        if state.trial.plan.is_empty() {
          "Every sample is within its limits."
        } else {
          "With this plan, every sample is within its limits."
        }
      </span>
    } else if not @covered.is_empty() {
      needed = state.forecast.limits_needed(dimension, @covered)
      <span class="status warning">
        "The customer is asked to accept {words.span(needed)} in {words.cavities(@covered, state.setup)}."
      </span>
      <button class="small" on.click={on.answer(@covered)}>"Record the answer"</button>
    } else if review.outcome(state.forecast, dimension) == :granted {
      <span class="status primary">
        "Every sample is within the drawing’s limits or the granted ones."
      </span>
    }
    if not @requested.is_empty() {
      <button
        class="small"
        on.click={state.change_plan(it => it.set_request(dimension.id, @requested, false))}
      >
        "Withdraw the concession"
      </button>
    }
    if @has_steel_work {
      <button class="small" on.click={state.change_plan(it => it.clear_steel(dimension.id))}>
        "Take back the steel work"
      </button>
    }
  </div>
}
