// Suggests which two desks to swap.
import ./chart { Chart, keeps_pins }
import ./history { Partnerships }
import ./needs { problems }
import ./room { Desk }
import ./trial { Cost, Trial }

pub data Swap { from: Desk, to: Desk }

// Looks for the swap that mends the most needs, and among those for the one with the newest
// partners. There's always a pupil at its `from`.
pub fn suggest(chart: Chart, past: Partnerships) -> Swap? {
  claim if result is some(swap) {
    after = chart.swapped(swap.from, swap.to)
    problems(after).size < problems(chart).size and keeps_pins(chart, after)
  }

  // The teacher is never told to make a swap that the page would refuse.
  claim if result is some(swap) { chart.can_swap(swap.from, swap.to) }

  swap = try cheapest_swap(chart, past)
  if problems(chart.swapped(swap.from, swap.to)).size < problems(chart).size { swap } else { none }
}

fn cheapest_swap(chart: Chart, past: Partnerships) -> Swap? {
  var trial = Trial(chart, past)
  var best: Swap? = none, best_effect = Cost {}
  seats = copy trial.unpinned
  for from in seats {
    if not trial.is_taken(from) { continue }
    for to in seats {
      if trial.is_taken(to) and to <= from { continue }
      effect = trial.effect_of_swap(from, to)
      if effect < best_effect {
        best = Swap { from: trial.desks[from], to: trial.desks[to] }
        best_effect = effect
      }
    }
  }

  best
}

// For each desk that this one can swap with, how much that would add to the broken needs.
pub fn forecast(chart: Chart, desk: Desk) -> Map<Desk, Int> {
  var trial = Trial(chart, Partnerships([])), changes = Map<Desk, Int>()
  from = trial.desks.find(desk) else return changes
  for to, other in copy trial.desks {
    if to != from and chart.can_swap(desk, other) {
      changes[other] = trial.effect_of_swap(from, to).broken
    }
  }

  changes
}
