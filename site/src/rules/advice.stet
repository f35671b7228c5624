// Suggests which two desks to swap.
import ./chart { Chart, keeps_pins }
import ./history { Partnerships }
import ./needs { problems }
import ./protection { spares_protected }
import ./room { Desk }
import ./trial { Cost, Trial }

pub data Swap { from: Desk, to: Desk }

// It's `ruled_out` if some swaps would lower the broken needs, and protection rules out each one.
pub type Advice = swap(Swap) | ruled_out | nothing_helps

// Of the swaps that lower the broken needs, looks for the one that leaves fewest that are
// protected, then fewest in all, and then the newest partners. There's always a pupil at its
// `from`.
pub fn suggest(chart: Chart, past: Partnerships) -> Advice {
  claim if result is :swap(swap) {
    after = chart.swapped(swap.from, swap.to)
    problems(after).size < problems(chart).size and keeps_pins(chart, after)
  }

  claim if result is :swap(swap) { spares_protected(chart, chart.swapped(swap.from, swap.to)) }

  // The teacher is never told to make a swap that the page would refuse.
  claim if result is :swap(swap) { chart.can_swap(swap.from, swap.to) }

  proposed = cheapest_swap(chart, past)
  :swap(swap) = proposed else return proposed
  (were, are) = (problems(chart), problems(chart.swapped(swap.from, swap.to)))
  is_sound = are.size < were.size and protection.allows(chart.pupils, were, are)
  if is_sound { proposed } else { :nothing_helps }
}

fn cheapest_swap(chart: Chart, past: Partnerships) -> Advice {
  var trial = Trial(chart, past)
  var best = Advice.nothing_helps, best_effect: Cost? = none
  stations = copy trial.unpinned
  for from in stations {
    if not trial.is_taken(from) { continue }
    for to in stations {
      if trial.is_taken(to) and to <= from { continue }
      effect = trial.effect_of_swap(from, to)
      if effect.broken >= 0 or (best_effect is some(least) and effect >= least) { continue }

      // A swap with setbacks costs more than any that has none.
      swap = Swap { from: trial.desks[from], to: trial.desks[to] }
      best = if effect.setbacks > 0 { :ruled_out } else { :swap(swap) }
      best_effect = effect
    }
  }

  best
}

// `change` is how much a swap would add to the broken needs.
pub data Forecast { change: Int, breaks_protection: Bool }

// There's one for each desk that this one can swap with.
pub fn forecast(chart: Chart, desk: Desk) -> Map<Desk, Forecast> {
  var trial = Trial(chart, Partnerships([])), changes = Map<Desk, Forecast>()
  from = trial.desks.find(desk) else return changes
  for to, other in copy trial.desks {
    if to != from and chart.can_swap(desk, other) {
      effect = trial.effect_of_swap(from, to)
      changes[other] = Forecast { change: effect.broken, breaks_protection: effect.setbacks > 0 }
    }
  }

  changes
}
