import ./fixtures { chart_of, desk_at, partnerships_in }

fn repeated(chart: Chart, earlier: [Chart]) -> List<Text> {
  partnerships_in(earlier).repeats(chart).map(it => "{it.first.name} {it.second.name} {it.times}")
}

test "each earlier chart counts once for each two partners" {
  first = chart_of(:pairs, ["Ann Bo Cy Di"])
  second = first.swapped(desk_at(0, 1), desk_at(0, 2))
  expect repeated(first, []) == []
  expect repeated(first, [first, second, first]) == ["Ann Bo 2", "Cy Di 2"]
  expect repeated(second, [first, second, first]) == ["Ann Cy 1", "Bo Di 1"]
}

test "an earlier chart goes by the desks as they stood then" {
  rows = ["Ann Bo Cy Di"]
  expect repeated(chart_of(:rows, rows), [chart_of(:pairs, rows)]) == ["Ann Bo 1", "Cy Di 1"]
}

test "everyone at a table is a partner, but the pupil in front isn't" {
  rows = ["Ann Bo", "Cy -"]
  tables = chart_of(:fours, rows)
  expect repeated(tables, [tables]) == ["Ann Bo 1", "Ann Cy 1", "Bo Cy 1"]
  expect repeated(tables, [chart_of(:pairs, rows)]) == ["Ann Bo 1"]
}

test "a newcomer doesn't inherit the partners of the pupil whose desk they take" {
  earlier = chart_of(:pairs, ["Ann Bo"])
  var chart = copy earlier
  chart.remove(2)
  _ = chart.add("Bo")
  expect repeated(chart, [earlier]) == []
}
