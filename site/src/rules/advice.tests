import ./helpers {
  after_each_swap, chart_of, desk_at, partnerships_among, partnerships_in, random_chart, rows_of,
  sparse_chart, with_support,
}
import ./recount { count_unpartnered, recount }

fn advised(chart: Chart, earlier: [Chart] = []) -> List<Text>? {
  swap = try suggest(chart, partnerships_in(earlier))
  rows_of(chart.swapped(swap.from, swap.to))
}

test "nothing is suggested if no need is broken, or if no swap would help" {
  expect advised(chart_of(:rows, ["- -", "Ann Bo"])) is none
  expect advised(chart_of(:rows, ["Ann:front", "Bo:front"])) is none
  expect advised(chart_of(:rows, ["-"])) is none
}

test "a suggestion goes round pinned pupils, and may use an empty desk" {
  expect advised(chart_of(:rows, ["Ann:pinned -", "Bo:front Cy"])) == some(["Ann Bo", "- Cy"])
  expect advised(chart_of(:rows, ["Ann:pinned", "Bo:front"])) is none
  expect advised(chart_of(:rows, ["Ann", "Bo:front:pinned"])) is none
}

test "of two swaps that mend as much, the one with new partners is suggested" {
  chart = chart_of(:pairs, ["Ann Bo", "Cy:front Di"])
  with_bo = chart.swapped(desk_at(1, 0), desk_at(0, 0))
  with_ann = chart.swapped(desk_at(1, 0), desk_at(0, 1))
  expect advised(chart, [with_bo]) == some(["Ann Cy", "Bo Di"])
  expect advised(chart, [with_ann]) == some(["Cy Bo", "Ann Di"])
}

test "the suggestion is as good as the best of all swaps, each counted in full" (seed: u16) {
  set_time_limit(120s)
  chart = random_chart(seed)
  desks = chart.room.desks()
  var fewest = recount(chart)
  for i, a in desks {
    for b in desks[..i] { fewest = min(fewest, recount(chart.swapped(a, b))) }
  }

  // However often two pupils have been partners, the needs come first.
  for times in [0, 20] {
    match suggest(chart, partnerships_in(List.filled(times, random_chart(seed +% 1)))) {
      some(swap) => {
        expect recount(chart.swapped(swap.from, swap.to)) == fewest and fewest < recount(chart)
        expect chart.pupil_at(swap.from) is not none
      }
      none => expect recount(chart) == fewest
    }
  }
}

test "whatever the history, of the best swaps, one that leaves fewest alone is suggested" (
  seed: u16,
  times: u8,
) {
  set_time_limit(240s)
  chart = sparse_chart(seed)
  swap = suggest(chart, partnerships_among(chart, times)) else return
  next = chart.swapped(swap.from, swap.to)
  as_good = after_each_swap(chart).filter(other => recount(other) <= recount(next))
  expect as_good.all(other => count_unpartnered(other) >= count_unpartnered(next))
}

test "a forecast says what each swap really does" (seed: u16, choice: u8) {
  plain = each(random_chart(seed), sparse_chart(seed))
  chart = each(plain, with_support(plain, seed))
  desks = chart.room.desks()
  desk = desks.get(Int(choice) % max(desks.size, 1)) else return
  changes = forecast(chart, desk)
  for other in desks {
    change = recount(chart.swapped(desk, other)) - recount(chart)
    is_possible = other != desk and chart.can_swap(desk, other)
    expect changes.get(other) == if is_possible { some(change) } else { none }
  }
}
