// Lists the needs that the chart breaks, and offers to mend them.
import icons { Icon }
import ../rules/advice { Swap }
import ../rules/needs
import ../rules/wording
import ../seating
import ../store
import ./need_icons { icon_for }

pub view NeedsPanel() {
  count = seating.problems.size

  <section class="panel needs" class.all-met={count == 0}>
    <header>
      <h2 aria-live="polite">
        if count == 0 {
          <Icon name={icons.circle_check}/> "Every need is met"
        } else {
          {wording.broken_needs(count)}
        }
      </h2>
      <button data-tip="Seats everyone who isn’t pinned afresh" on.click={seating.shuffle_class()}>
        <Icon name={icons.shuffle}/>"Shuffle"
      </button>
    </header>
    if count > 0 {
      match seating.suggestion {
        :swap(swap) => <Suggestion swap={swap}/>
        :ruled_out => <p class="muted">
          "Each swap that would lower that breaks a protected need."
        </p>
        :nothing_helps => <p class="muted">
          "No single swap would lower that. Try a shuffle, fewer pins or more desks."
        </p>
      }
      <ProblemList/>
    }
  </section>
}

view Suggestion(swap: Swap) {
  remaining = needs.problems(store.chart.swapped(swap.from, swap.to)).size

  <div class="suggestion">
    <p>
      <strong>{wording.describe_swap(store.chart, swap)}</strong>
      <small>"That leaves {wording.broken_needs(remaining)}."</small>
    </p>
    <button class="primary" on.click={seating.swap(swap.from, swap.to)}>
      <Icon name={icons.arrow_left_right}/>"Do it"
    </button>
  </div>
}

view ProblemList() {
  <ul class="problems" on.pointerleave={seating.point_at(none)}>
    for i, problem in seating.problems key i {
      <li class.faded={seating.is_faded(problem)} on.pointerenter={seating.point_at(problem)}>
        <span class="need-badge" data-need={problem.need}>
          <Icon name={icon_for(problem.need)}/>
        </span>
        <span>{wording.explain(store.chart, problem)}</span>
        if problem.is_protected() { " " <span class="badge warning">"Protected"</span> }
      </li>
    }
  </ul>
}
