import ./fixtures {
  after_each_swap, chart_of, desk_at, partnerships_among, partnerships_in, random_chart, rows_of,
  sparse_chart, with_support,
}
import ./recount { count_protected, count_unpartnered, recount, sets_back_protected }

fn advised(chart: Chart, earlier: [Chart] = []) -> List<Text>? {
  :swap(swap) = suggest(chart, partnerships_in(earlier)) else return none
  rows_of(chart.swapped(swap.from, swap.to))
}

test "nothing is suggested if no need is broken, or if no swap would help" {
  expect advised(chart_of(:rows, ["- -", "Ann Bo"])) is none
  expect advised(chart_of(:rows, ["Ann:front", "Bo:front"])) is none
  expect advised(chart_of(:rows, ["-"])) is none
}

test "a suggestion goes round pinned pupils, and may use an empty desk" {
  expect advised(chart_of(:rows, ["Ann:pinned -", "Bo:front Cy"])) == some(["Ann Bo", "- Cy"])
  expect advised(chart_of(:rows, ["Ann:pinned", "Bo:front"])) is none
  expect advised(chart_of(:rows, ["Ann", "Bo:front:pinned"])) is none
}

test "of two swaps that mend as much, the one with new partners is suggested" {
  chart = chart_of(:pairs, ["Ann Bo", "Cy:front Di"])
  with_bo = chart.swapped(desk_at(1, 0), desk_at(0, 0))
  with_ann = chart.swapped(desk_at(1, 0), desk_at(0, 1))
  expect advised(chart, [with_bo]) == some(["Ann Cy", "Bo Di"])
  expect advised(chart, [with_ann]) == some(["Cy Bo", "Ann Di"])
}

test "the suggestion is as good as the best of all swaps, each counted in full" (seed: u16) {
  set_time_limit(120s)
  chart = random_chart(seed)
  desks = chart.room.desks()
  var fewest = recount(chart)
  for i, a in desks {
    for b in desks[..i] { fewest = min(fewest, recount(chart.swapped(a, b))) }
  }

  // However often two pupils have been partners, the needs come first.
  for times in [0, 20] {
    match suggest(chart, partnerships_in(List.filled(times, random_chart(seed +% 1)))) {
      :swap(swap) => {
        expect recount(chart.swapped(swap.from, swap.to)) == fewest and fewest < recount(chart)
        expect chart.pupil_at(swap.from) is not none
      }
      other => expect other == :nothing_helps and recount(chart) == fewest
    }
  }
}

test "whatever the history, of the best swaps, one that leaves fewest alone is suggested" (
  seed: u16,
  times: u8,
) {
  set_time_limit(240s)
  chart = sparse_chart(seed)
  :swap(swap) = suggest(chart, partnerships_among(chart, times)) else return
  next = chart.swapped(swap.from, swap.to)
  as_good = after_each_swap(chart).filter(other => recount(other) <= recount(next))
  expect as_good.all(other => count_unpartnered(other) >= count_unpartnered(next))
}

test "a forecast says what each swap really does" (seed: u16, choice: u8) {
  set_time_limit(240s)
  plain = each(random_chart(seed), sparse_chart(seed))
  chart = each(plain, with_support(plain, seed))
  desks = chart.room.desks()
  desk = desks.get(Int(choice) % max(desks.size, 1)) else return
  changes = forecast(chart, desk)
  for other in desks {
    after = chart.swapped(desk, other)
    expected = Forecast {
      change: recount(after) - recount(chart),
      breaks_protection: sets_back_protected(chart, after),
    }

    is_possible = other != desk and chart.can_swap(desk, other)
    expect changes.get(other) == if is_possible { some(expected) } else { none }
  }
}

test "with support plans, the suggestion is the best of the swaps that are allowed" (seed: u16) {
  set_time_limit(480s)
  first = with_support(each(random_chart(seed), sparse_chart(seed)), seed)
  chart = if each(false, true) { after_every_suggestion(first) } else { first }
  total = recount(chart)
  lower = after_each_swap(chart).filter(other => recount(other) < total)
  allowed = lower.filter(other => not sets_back_protected(chart, other))
  match suggest(chart, partnerships_among(chart, 5)) {
    :swap(swap) => {
      next = chart.swapped(swap.from, swap.to)
      expect allowed.has(next) and allowed.map(other => rank(other)).min() == rank(next)
    }
    :ruled_out => expect allowed.is_empty() and not lower.is_empty()
    :nothing_helps => expect lower.is_empty()
  }
}

fn after_every_suggestion(chart: Chart) -> Chart {
  var settled = chart
  while suggest(settled, Partnerships([])) is :swap(swap) { settled.swap(swap.from, swap.to) }

  settled
}

fn rank(chart: Chart) -> (Int, Int, Int) {
  (count_protected(chart), recount(chart), count_unpartnered(chart))
}

test "a protected pupil isn't given one kind of broken need in place of two others" {
  chart = chart_of(:pairs, ["Ann Bo:pinned", "Cy:short:front:with4:protected Di:pinned"])
  expect forecast(chart, desk_at(1, 0)).get(desk_at(0, 0))?.change == -1
  expect suggest(chart, Partnerships([])) == :ruled_out
}

// One need that the two shared becomes one for each, so neither is worse off.
test "a swap that's allowed is suggested, even if it leaves more protected needs" {
  left = "Ann:chatty:protected:pinned Bo:chatty:protected Cy:with5:pinned"
  chart = chart_of(:rows, ["{left} Di:chatty:with2:pinned Ed:chatty"], aisles: [2])
  after = chart.swapped(desk_at(0, 1), desk_at(0, 4))
  expect (count_protected(chart), count_protected(after)) == (1, 2)
  expect advised(chart) == rows_of(after)
}
