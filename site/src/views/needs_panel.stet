// Lists the needs that the chart breaks.
import icons { Icon }
import ../rules/wording
import ../seating
import ./lines { icon_for }

pub view NeedsPanel() {
  count = seating.problems.size

  <section class="panel needs" class.all-met={count == 0}>
    <h2 aria-live="polite">
      if count == 0 {
        <Icon name={icons.circle_check}/> "Every need is met"
      } else {
        {wording.broken_needs(count)}
      }
    </h2>
    if count > 0 { <ProblemList/> }
  </section>
}

view ProblemList() {
  <ul class="problems" on.pointerleave={seating.point_at(none)}>
    for i, problem in seating.problems key i {
      <li class.faded={seating.is_faded(problem)} on.pointerenter={seating.point_at(problem)}>
        <span class="need-badge" data-need={problem.need}>
          <Icon name={icon_for(problem.need)}/>
        </span>
        {wording.explain(problem)}
      </li>
    }
  </ul>
}
