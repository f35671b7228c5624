import ./fixtures { chart_of, desk_at, random_chart, rows_of }

test "a new style has whole groups, and moves nobody" (seed: u16, style: Style) {
  before = random_chart(seed)
  if before.pupils.is_empty() { return }
  var chart = copy before
  alter(edit chart, :restyle(style, before.room))
  expect chart.room.style == style and chart.pupils == before.pupils
  expect chart.room.columns % style.group_columns == 0 and chart.room.rows % style.group_rows == 0
}

test "part of a group is filled out, whether or not it's in use" {
  var chart = chart_of(:rows, ["Ann - Bo", "- - -", "- - -"])
  alter(edit chart, :restyle(:fours, chart.room))
  expect rows_of(chart) == ["Ann - Bo -", "- - - -", "- - - -", "- - - -"]
}

test "from any room, a run of styles keeps every desk and seat, and can go back" (
  first: Room,
  styles: List<Style>,
) {
  last_desk = first.desks().last() else return
  var before = Chart(first)
  _ = before.add("Ann")
  before.swap(before.pupils[0].desk, last_desk)

  var chart = copy before
  for style in styles {
    alter(edit chart, :restyle(style, first))
    expect chart.room.style == style and chart.pupils == before.pupils
    expect first.desks().all(desk => chart.room.has(desk))
  }

  alter(edit chart, :restyle(first.style, first))
  expect chart == before
}

test "a room grows by whole tables, up to its limit" {
  var chart = chart_of(:sixes, ["- -", "- -", "- -"])
  alter(edit chart, :widen(1))
  for _ in 0..5 { alter(edit chart, :deepen(1)) }
  expect (chart.room.columns, chart.room.rows) == (4, 12)
}

test "the last desk can't be taken away" {
  chart = chart_of(:rows, ["-"])
  expect altered(chart.room, :toggle_desk(desk_at(0, 0))) is none
  expect altered(chart.room, :widen(-1)) is none
}
