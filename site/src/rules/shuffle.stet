// Seats a whole class afresh, looking for few broken needs, with the protected ones first, and then
// for new partners.
import random { Rng }
import ./chart { Chart, keeps_pins }
import ./history { Partnerships }
import ./needs { problems }
import ./protection { spares_protected }
import ./trial { Cost, Trial }

const tries_per_desk = 1000
const max_tries = 40_000

// The search is simulated annealing. While it's hot it accepts swaps that make things worse, and
// so it can leave a chart that no single swap improves.
const first_temperature_in_needs = 0.6
const last_temperature = 2.0

// What a broken need and a pupil who's alone are worth in drawbacks. A need that's protected is
// worth `protected` more, and as much again if it's a setback.
type Weights { protected: Int, need: Int, alone: Int }

// Old partners weigh more with each chart, so these have to keep ahead of them.
fn Weights.new(trial: Trial) -> Weights {
  alone = 50 + 2 * trial.stalest_pairing()
  need = 4 * alone
  Weights { protected: if trial.protects_anyone() { 8 * need } else { 0 }, need, alone }
}

fn Weights.harm(self, effect: Cost) -> Int {
  (effect.setbacks + effect.protected) * @protected
    + effect.broken * @need
    + effect.alone * @alone
    + effect.drawbacks
}

// How a chart ranks, given how its cost differs from that of the chart before the shuffle. Mending
// a protected need counts for nothing if the total has gone up.
fn standing(change: Cost) -> Cost {
  if change.broken > 0 { Cost { ..change, protected: max(change.protected, 0) } } else { change }
}

fn needs_in(cost: Cost) -> (Int, Int, Int) { (cost.setbacks, cost.protected, cost.broken) }

// A bold search may break a need on its way to a better chart, and so it can end at a worse one.
type Manner = bold | careful

pub fn shuffled(chart: Chart, past: Partnerships, seed: Int) -> Chart {
  claim keeps_pins(chart, result) and result.room == chart.room

  // Needs come first, so new partners are never paid for with more broken ones.
  claim problems(result).size <= problems(chart).size
  claim spares_protected(chart, result)

  for manner in Manner.all {
    seated = seated_as(chart, search(chart, past, seed, manner))
    if is_no_worse(chart, seated) { return seated }
  }

  panic("a careful search never ends at a worse chart")
}

fn is_no_worse(before: Chart, after: Chart) -> Bool {
  (were, are) = (problems(before), problems(after))
  are.size <= were.size
    and are.count(problem => problem.is_protected())
      <= were.count(problem => problem.is_protected())
    and protection.allows(before.pupils, were, are)
}

fn seated_as(chart: Chart, found: Trial) -> Chart {
  claim keeps_pins(chart, result) and result.room == chart.room

  var seated = chart
  for station, desk in found.desks {
    index = found.occupant(station) else continue
    seated.swap(seated.pupils[index].desk, desk)
  }

  seated
}

fn search(chart: Chart, past: Partnerships, seed: Int, manner: Manner) -> Trial {
  var trial = Trial(chart, past), change = Cost {}, rng = random.new(seed)
  anneal(edit trial, edit change, edit rng, manner)
  while improve(edit trial, edit change) {}

  trial
}

fn anneal(edit trial: Trial, edit change: Cost, edit rng: Rng, manner: Manner) {
  tries = min(tries_per_desk * trial.unpinned.size, max_tries)
  weights = Weights(trial)
  first_temperature = first_temperature_in_needs * F64(weights.need + weights.protected)
  for tried in 0..tries {
    a = rng.choice(trial.unpinned) else return
    b = rng.choice(trial.unpinned) else return
    if not trial.is_taken(a) and not trial.is_taken(b) { continue }

    cooling = (last_temperature / first_temperature).pow(F64(tried) / F64(tries))
    tolerance = -first_temperature * cooling * (1.0 - rng.float()).ln()
    attempt(edit trial, edit change, swaps_for(trial, a, b, edit rng), (before, after) => {
      F64(weights.harm(after) - weights.harm(before)) <= tolerance
        and (manner == :bold or needs_in(after) <= needs_in(before))
    })
  }
}

// Sometimes each pupil takes a partner along. Otherwise a pair could only move by splitting up.
fn swaps_for(trial: Trial, a: Size, b: Size, edit rng: Rng) -> List<(Size, Size)> {
  if rng.chance(0.25)
      and rng.choice(trial.joined_to(a)) is some(beside_a)
      and rng.choice(trial.joined_to(b)) is some(beside_b)
      and trial.unpinned.has(beside_a)
      and trial.unpinned.has(beside_b) {
    return [(a, b), (beside_a, beside_b)]
  }

  [(a, b)]
}

// Makes the swaps, and takes them back unless the step from one standing to the next is acceptable.
fn attempt(
  edit trial: Trial,
  edit change: Cost,
  swaps: [(Size, Size)],
  is_acceptable: fn(Cost, Cost) -> Bool,
) {
  var total = change
  for (a, b) in swaps {
    total = total.plus(trial.effect_of_swap(a, b))
    trial.swap(a, b)
  }

  if is_acceptable(standing(change), standing(total)) {
    change = total
  } else {
    for (a, b) in reverse swaps { trial.swap(a, b) }
  }
}

// Makes each swap that helps, and returns whether there was one.
fn improve(edit trial: Trial, edit change: Cost) -> Bool {
  var has_improved = false
  stations = copy trial.unpinned
  for i, a in stations {
    for b in stations[..i] {
      total = change.plus(trial.effect_of_swap(a, b))
      if standing(total) < standing(change) {
        trial.swap(a, b)
        change = total
        has_improved = true
      }
    }
  }

  has_improved
}
