import ./advice
import ./fixtures {
  after_each_swap, chart_of, desk_at, empty_row, partnerships_among, partnerships_in, random_chart,
  reseated, sparse_chart, with_support,
}
import ./pupil { Notes }
import ./recount { count_protected, count_unpartnered, recount, sets_back_protected }
import ./room

const crowded: List<Str> = [
  "A:tall B:tall C:tall D:tall",
  "E:short F:left G:chatty H:chatty",
  "I J:left K:chatty L:right_ear",
  "M:front N:front O:pinned P",
]

test "a shuffle meets every need, and gives everyone a new partner five times running" {
  var charts: List<Chart> = [chart_of(:pairs, crowded)]
  for seed in 0..5 {
    past = partnerships_in(charts)
    next = shuffled(charts[seed], past, seed)
    expect problems(next) == [] and past.repeats(next) == []
    expect next.pupil(15)?.desk == charts[0].pupil(15)?.desk
    charts.push(next)
  }
}

const class_of_28: List<Str> = [
  "A B:1 C D:3 E F:5",
  "G:1:2 H:3 I:5 J:9 K L:11",
  "M:left_ear N:right_ear O P:right_ear Q:left_ear R",
  "S:chatty T:chatty U:left V W:tall X:short",
  "Y:front Z:front a:front b:front - -",
  empty_row,
]

test "in each style, a class of 28 has every need met, and nobody is left alone for it" {
  set_time_limit(120s)
  next = shuffled(chart_of(each(room.Style.all), class_of_28), Partnerships([]), each(0..5))
  expect recount(next) == 0 and problems(next) == [] and count_unpartnered(next) == 0
}

test "a need comes before a new partner" {
  chart = chart_of(:pairs, ["Ann:front Bo:front", "Cy Di"])
  expect problems(shuffled(chart, partnerships_in(List.filled(30, chart)), 1)) == []
}

test "a chart that meets every need isn't given up for new partners" {
  chart = chart_of(:pairs, ["Ann:tall:pinned Bo:tall:front", "- -", "Cy Di:tall"])
  expect problems(chart) == []
  expect problems(shuffled(chart, partnerships_in(List.filled(4, chart)), each(0..5))) == []
}

test "a shuffle finds a chart that's as good, however long a good one has been kept" {
  seed = each(0..20)
  chart = shuffled(random_chart(u16(seed)), Partnerships([]), seed)
  expect recount(shuffled(chart, partnerships_in(List.filled(20, chart)), seed)) <= recount(chart)
}

// Such a class is rare. If the search is retuned, try other seeds until the first expect holds.
test "where a bold search ends up worse, a careful one still finds a new chart" {
  chart = shuffled(random_chart(261), Partnerships([]), 261)
  past = partnerships_in(List.filled(20, chart))
  expect recount(seated_as(chart, search(chart, past, 261, :bold))) > recount(chart)
  next = shuffled(chart, past, 261)
  expect next != chart and recount(next) <= recount(chart)
}

test "once everyone has met, the partners are those who've met least" {
  chart = chart_of(:pairs, ["A B C D"])
  past = partnerships_in(["ABCD", "ABCD", "ACBD", "ADBC", "ADBC"].map(it => reseated(chart, it)))
  expect past.pairs(shuffled(chart, past, each(0..10))).map(pair => pair.times) == [1, 1]
}

test "spare desks are left at the back, and nobody sits alone" {
  chart = chart_of(:pairs, ["- - - -", "Ann - - Bo", "Cy - Di -"])
  expect shuffled(chart, Partnerships([]), each(0..5)).pupils.all(pupil => pupil.desk.row == 0)
}

test "a small class keeps sitting in pairs, chart after chart" {
  var charts: List<Chart> = [chart_of(:pairs, ["A B C D - - - -"])]
  for seed in 0..16 {
    past = partnerships_in(charts)
    next = shuffled(charts[seed], past, seed)
    expect past.pairs(next).size == 2
    charts.push(next)
  }
}

test "whatever the history, a shuffle leaves nobody alone whom a harmless swap would join" (
  seed: u16,
  times: u8,
) {
  set_time_limit(240s)
  chart = sparse_chart(seed)
  next = shuffled(chart, partnerships_among(chart, times), seed)
  as_good = after_each_swap(next).filter(other => recount(other) <= recount(next))
  expect as_good.all(other => count_unpartnered(other) >= count_unpartnered(next))
}

test "a class with no notes is really mixed" {
  chart = chart_of(:rows, ["A B C D", "E F G H"])
  expect shuffled(chart, Partnerships([]), 1) != shuffled(chart, Partnerships([]), 2)
}

test "an empty or wholly pinned class is left as it is" {
  chart = chart_of(:rows, [each("- -", "Ann:pinned Bo:pinned")])
  expect shuffled(chart, Partnerships([]), 1) == chart
}

test "after a shuffle there's no swap left to suggest" {
  seed = each(0..25)
  chart = random_chart(u16(seed))
  past = partnerships_in([chart])
  expect advice.suggest(shuffled(chart, past, seed), past) is :nothing_helps
}

test "a shuffle sets no protected pupil back, and nor does its second search" (
  seed: u16,
  times: u8,
) {
  set_time_limit(480s)
  first = with_support(sparse_chart(seed), seed)
  past = partnerships_among(first, times % 20)
  second = shuffled(first, past, seed)
  third = seated_as(first, search(first, past, seed, :careful))
  for next in [second, third] {
    expect not sets_back_protected(first, next) and recount(next) <= recount(first)
    expect count_protected(next) <= count_protected(first)
  }
}

fn every_seating(chart: Chart) -> List<Chart> {
  desks = chart.room.desks().filter(desk => not chart.is_pinned(desk))
  var charts: List<Chart> = [chart]
  for i, desk in desks {
    charts = charts.flat_map(seated => desks[..i + 1].map(other => seated.swapped(desk, other)))
  }

  charts
}

test "in a tiny room, a shuffle finds the best of all the charts that are allowed" {
  set_time_limit(240s)
  seed = u16(each(0..200))
  chart = with_support(random_chart(seed), seed)
  if chart.room.desks().count(desk => not chart.is_pinned(desk)) > 5 { return }
  allowed = every_seating(chart).filter(other => {
    recount(other) <= recount(chart) and not sets_back_protected(chart, other)
  })

  next = shuffled(chart, partnerships_in([chart]), seed)
  best = allowed.map(other => (count_protected(other), recount(other))).min()
  expect allowed.has(next) and best == (count_protected(next), recount(next))
}

test "a protected need stays broken if mending it would raise the total" {
  chart = chart_of(:rows, ["Ann:short:front", "Bo:front:protected"])
  expect shuffled(chart, Partnerships([]), each(0..10)) == chart
}

test "in a class of 28, protected pupils keep their support and still move, and helpers take turns" {
  set_time_limit(120s)
  var chart = chart_of(:pairs, class_of_28)
  ends: List<room.Desk> = [desk_at(1, 5), desk_at(2, 5), desk_at(3, 5)]
  chart.describe(15, "O", Notes { helpers: [4, 18, 22], is_protected: true })
  chart.describe(23, "W", Notes { suitable_desks: ends, is_protected: true })

  var charts = List<Chart>()
  for seed in 0..3 {
    chart = shuffled(chart, partnerships_in(charts), seed)
    expect recount(chart) == 0
    charts.push(chart)
  }

  (past, newcomer) = (partnerships_in(charts), chart.pupils[14])
  expect chart.helpers_of(newcomer).map(helper => past.times(newcomer, helper)) == [1, 1, 1]
  expect Set.of(charts.map(it => it.pupils[22].desk)).size > 1
}
