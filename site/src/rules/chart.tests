import ./helpers { chart_of, desk_at, rows_of }

test "a swap exchanges two pupils, or moves one to an empty desk" {
  var chart = chart_of(:rows, ["Ann Bo", "Cy -"])
  chart.swap(desk_at(0, 0), desk_at(1, 0))
  chart.swap(desk_at(1, 1), desk_at(0, 1))
  expect rows_of(chart) == ["Cy -", "Ann Bo"]
}

test "a swap with a pinned pupil, or with a desk that isn't there, does nothing" {
  chart = chart_of(:rows, ["Ann:pinned Bo"])
  expect chart.swapped(desk_at(0, 1), desk_at(0, 0)) == chart
  expect chart.swapped(desk_at(0, 1), desk_at(5, 5)) == chart
}

test "a newcomer gets the first free desk and a new id, until the room is full" {
  var chart = chart_of(:rows, ["Ann Bo"])
  expect chart.add("Cy") fails :too_few_desks
  chart.remove(2)
  expect chart.add("Cy") == 3
  expect rows_of(chart) == ["Ann Cy"]
}

test "keeping apart goes both ways, and ends when one of the two leaves" {
  var chart = chart_of(:rows, ["Ann Bo Cy"])
  chart.describe(1, "Ann", Notes { keep_from: [2, 3] })
  expect chart.pupils.map(pupil => pupil.notes.keep_from) == [[2, 3], [1], [1]]
  chart.describe(2, "Bo", Notes {})
  expect chart.pupils.map(pupil => pupil.notes.keep_from) == [[3], [], [1]]
  chart.remove(3)
  expect chart.pupils.all(pupil => pupil.notes.keep_from.is_empty())
}

test "a pupil who leaves comes off every list of helpers" {
  var chart = chart_of(:rows, ["Ann:with2:with3 Bo:with3 Cy:with1"])
  chart.remove(3)
  expect chart.pupils.map(pupil => pupil.notes.helpers) == [[2], []]
}

test "a pin outlasts new notes, and a classmate's leaving" {
  var chart = chart_of(:rows, ["Ann:pinned Bo:left:pinned Cy"])
  chart.describe(1, "Anna", Notes { is_chatty: true, keep_from: [3] })
  chart.remove(3)
  expect chart.pupils == chart_of(:rows, ["Anna:chatty:pinned Bo:left:pinned -"]).pupils
}

test "in a smaller room, only those who lose their desks move" {
  var chart = chart_of(:rows, ["- Ann -", "- - Bo"])
  chart.refurnish(Room { ..chart.room, rows: 1 })
  expect rows_of(chart) == ["- Ann Bo"]
}

test "a room is refused if it's too small, or has no desk where someone is pinned" {
  var chart = chart_of(:rows, ["Ann Bo", "Cy:pinned -"])
  expect chart.refurnish(Room { ..chart.room, columns: 1 }) fails :too_few_desks
  expect chart.refurnish(Room { ..chart.room, columns: 4, rows: 1 }) fails :pinned("Cy")
  expect rows_of(chart) == ["Ann Bo", "Cy -"]
}
