// Seats a whole class afresh, looking for few broken needs and then for new partners.
import random { Rng }
import ./chart { Chart, keeps_pins }
import ./history { Partnerships }
import ./needs { problems }
import ./trial { Cost, Trial }

const tries_per_desk = 1000
const max_tries = 40_000

// The search is simulated annealing. While it's hot it accepts swaps that make things worse, and
// so it can leave a chart that no single swap improves.
const first_temperature_in_needs = 0.6
const last_temperature = 2.0

// What a broken need and a pupil who's alone are worth in drawbacks.
type Weights { need: Int, alone: Int }

// Old partners weigh more with each chart, so these have to keep ahead of them.
fn Weights.new(trial: Trial) -> Weights {
  alone = 50 + 2 * trial.stalest_pairing()
  Weights { need: 4 * alone, alone }
}

fn Weights.harm(self, effect: Cost) -> Int {
  effect.broken * @need + effect.alone * @alone + effect.drawbacks
}

// A bold search may break a need on its way to a better chart, and so it can end at a worse one.
type Manner = bold | careful

pub fn shuffled(chart: Chart, past: Partnerships, seed: Int) -> Chart {
  claim keeps_pins(chart, result) and result.room == chart.room

  // Needs come first, so new partners are never paid for with more broken ones.
  claim problems(result).size <= problems(chart).size

  for manner in Manner.all {
    seated = seated_as(chart, search(chart, past, seed, manner))
    if problems(seated).size <= problems(chart).size { return seated }
  }

  panic("a careful search never adds to the broken needs")
}

fn seated_as(chart: Chart, found: Trial) -> Chart {
  claim keeps_pins(chart, result) and result.room == chart.room

  var seated = chart
  for seat, desk in found.desks {
    index = found.occupant(seat) else continue
    seated.swap(seated.pupils[index].desk, desk)
  }

  seated
}

fn search(chart: Chart, past: Partnerships, seed: Int, manner: Manner) -> Trial {
  var trial = Trial(chart, past), rng = random.new(seed)
  anneal(edit trial, edit rng, manner)
  while improve(edit trial) {}

  trial
}

fn anneal(edit trial: Trial, edit rng: Rng, manner: Manner) {
  tries = min(tries_per_desk * trial.unpinned.size, max_tries)
  weights = Weights(trial)
  first_temperature = first_temperature_in_needs * F64(weights.need)
  for tried in 0..tries {
    a = rng.choice(trial.unpinned) else return
    b = rng.choice(trial.unpinned) else return
    if not trial.is_taken(a) and not trial.is_taken(b) { continue }

    cooling = (last_temperature / first_temperature).pow(F64(tried) / F64(tries))
    tolerance = -first_temperature * cooling * (1.0 - rng.float()).ln()
    attempt(edit trial, swaps_for(trial, a, b, edit rng), effect => {
      F64(weights.harm(effect)) <= tolerance and (manner == :bold or effect.broken <= 0)
    })
  }
}

// Sometimes each pupil takes a partner along. Otherwise a pair could only move by splitting up.
fn swaps_for(trial: Trial, a: Size, b: Size, edit rng: Rng) -> List<(Size, Size)> {
  if rng.chance(0.25)
      and rng.choice(trial.joined_to(a)) is some(beside_a)
      and rng.choice(trial.joined_to(b)) is some(beside_b)
      and trial.unpinned.has(beside_a)
      and trial.unpinned.has(beside_b) {
    return [(a, b), (beside_a, beside_b)]
  }

  [(a, b)]
}

// Makes the swaps, and takes them back unless their whole effect is acceptable.
fn attempt(edit trial: Trial, swaps: [(Size, Size)], is_acceptable: fn(Cost) -> Bool) {
  var total = Cost {}
  for (a, b) in swaps {
    effect = trial.effect_of_swap(a, b)
    total.broken += effect.broken
    total.alone += effect.alone
    total.drawbacks += effect.drawbacks
    trial.swap(a, b)
  }

  if not is_acceptable(total) {
    for (a, b) in reverse swaps { trial.swap(a, b) }
  }
}

// Makes each swap that helps, and returns whether there was one.
fn improve(edit trial: Trial) -> Bool {
  var has_improved = false
  seats = copy trial.unpinned
  for i, a in seats {
    for b in seats[..i] {
      if trial.effect_of_swap(a, b) < (Cost {}) {
        trial.swap(a, b)
        has_improved = true
      }
    }
  }

  has_improved
}
