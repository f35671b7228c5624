import random
import ./fixtures { as_earlier, chart_of, desk_at, random_chart, rows_of, with_support }
import ./room { Door, Style }

test "a swap exchanges two pupils, or moves one to an empty desk" {
  var chart = chart_of(:rows, ["Ann Bo", "Cy -"])
  chart.swap(desk_at(0, 0), desk_at(1, 0))
  chart.swap(desk_at(1, 1), desk_at(0, 1))
  expect rows_of(chart) == ["Cy -", "Ann Bo"]
}

test "a swap with a pinned pupil, or with a desk that isn't there, does nothing" {
  chart = chart_of(:rows, ["Ann:pinned Bo"])
  expect chart.swapped(desk_at(0, 1), desk_at(0, 0)) == chart
  expect chart.swapped(desk_at(0, 1), desk_at(5, 5)) == chart
}

test "a newcomer gets the first free desk and a new id, until the room is full" {
  var chart = chart_of(:rows, ["Ann Bo"])
  expect chart.add("Cy") fails :too_few_desks
  chart.remove(2)
  expect chart.add("Cy") == 3
  expect rows_of(chart) == ["Ann Cy"]
}

test "keeping apart goes both ways, and ends when one of the two leaves" {
  var chart = chart_of(:rows, ["Ann Bo Cy"])
  chart.describe(1, "Ann", Notes { keep_from: [2, 3] })
  expect chart.pupils.map(pupil => pupil.notes.keep_from) == [[2, 3], [1], [1]]
  chart.describe(2, "Bo", Notes {})
  expect chart.pupils.map(pupil => pupil.notes.keep_from) == [[3], [], [1]]
  chart.remove(3)
  expect chart.pupils.all(pupil => pupil.notes.keep_from.is_empty())
}

test "a pupil who leaves comes off every list of helpers" {
  var chart = chart_of(:rows, ["Ann:with2:with3 Bo:with3 Cy:with1"])
  chart.remove(3)
  expect chart.pupils.map(pupil => pupil.notes.helpers) == [[2], []]
}

test "a pin outlasts new notes, and a classmate's leaving" {
  var chart = chart_of(:rows, ["Ann:pinned Bo:left:pinned Cy"])
  chart.describe(1, "Anna", Notes { is_chatty: true, keep_from: [3] })
  chart.remove(3)
  expect chart.pupils == chart_of(:rows, ["Anna:chatty:pinned Bo:left:pinned -"]).pupils
}

test "in a smaller room, only those who lose their desks move" {
  var chart = chart_of(:rows, ["- Ann -", "- - Bo"])
  chart.refurnish(Room { ..chart.room, rows: 1 })
  expect rows_of(chart) == ["- Ann Bo"]
}

test "a room is refused if it's too small, or has no desk where someone is pinned" {
  var chart = chart_of(:rows, ["Ann Bo", "Cy:pinned -"])
  expect chart.refurnish(Room { ..chart.room, columns: 1 }) fails :too_few_desks
  expect chart.refurnish(Room { ..chart.room, columns: 4, rows: 1 }) fails :pinned("Cy")
  expect rows_of(chart) == ["Ann Bo", "Cy -"]
}

fn filed(chart: Chart) -> EarlierChart { as_earlier([chart])[0] }

test "newcomers to an earlier chart take its free desks, row by row, in the order they joined" {
  var chart = chart_of(:rows, ["- Ann Bo", "Cy - -"])
  chart.refurnish(Room { ..chart.room, gaps: [desk_at(0, 0)] })
  earlier = filed(chart)
  chart.refurnish(Room { style: :sixes, columns: 2, rows: 3 })
  for name in ["Fay", "Eli"] { _ = chart.add(name) }
  chart.remove(2)
  chart.bring_back(earlier)
  expect rows_of(chart) == ["- Ann Fay", "Cy Eli -"] and chart.room == earlier.room
}

test "an earlier chart is refused if it's too small, or else if it would move a pinned pupil" {
  var chart = chart_of(:rows, ["Ann:pinned Bo:pinned Cy:pinned Di"])
  expect chart.bring_back(filed(chart_of(:rows, ["- Ann Bo"]))) fails :too_few_desks
  expect chart.bring_back(filed(chart_of(:rows, ["Ann - Bo Cy Di"]))) fails :pinned(["Bo", "Cy"])
  chart.bring_back(filed(chart_of(:rows, ["Ann Bo Cy -", "- Di - -"])))
  expect rows_of(chart) == ["Ann Bo Cy -", "- Di - -"] and chart.is_pinned(desk_at(0, 2))
}

test "a pinned newcomer stays, so their desk has to be there and free in the earlier chart" {
  var chart = chart_of(:rows, ["Ann Bo Cy:pinned Di"])
  expect chart.bring_back(filed(chart_of(:rows, ["- - Ann -"]))) fails :pinned(["Cy"])
  expect chart.bring_back(filed(chart_of(:rows, ["Ann -", "- -"]))) fails :pinned(["Cy"])
  chart.bring_back(filed(chart_of(:rows, ["- - - -", "Ann - - -"])))
  expect rows_of(chart) == ["Bo Di Cy -", "Ann - - -"]
}

// The same class some time later, in another room, after some have left and others have joined.
fn later(first: Chart, seed: u16) -> Chart {
  var chart = first, rng = random.new(Int(seed) + (1 << 17))
  for pupil in first.pupils {
    chart.set_pinned(pupil.id, false)
    if rng.chance(0.25) { chart.remove(pupil.id) }
  }

  chart.refurnish(Room {
    style: Style.all[rng.below(4)],
    columns: 6,
    rows: 6,
    door: Door.all[rng.below(6)],
  })

  for n in 0..rng.below(5) { _ = chart.add("New {n}") }

  desks = chart.room.desks()
  for _ in 0..rng.below(40) { chart.swap(desks[rng.below(36)], desks[rng.below(36)]) }
  for pupil in copy chart.pupils { chart.set_pinned(pupil.id, rng.chance(0.08)) }

  chart
}

// Seats the class as a teacher would by hand. It's none if someone can't have their desk.
fn copied_by_hand(first: Chart, chart: Chart) -> List<Pupil>? {
  var plan = Map<Desk, Int>()
  for pupil in first.pupils {
    if chart.pupil(pupil.id) is not none { plan[pupil.desk] = pupil.id }
  }

  for pupil in chart.pupils.filter(pupil => pupil.is_pinned) {
    if first.pupil(pupil.id) is none and first.room.has(pupil.desk) and not plan.has(pupil.desk) {
      plan[pupil.desk] = pupil.id
    }

    if plan.get(pupil.desk) != pupil.id { return none }
  }

  var waiting = chart.pupils.map(pupil => pupil.id).filter(id => not plan.values().has(id)).sorted()
  for place in 0..144 {
    desk = desk_at(place / 12, place % 12)
    if first.room.has(desk) and not plan.has(desk) and not waiting.is_empty() {
      plan[desk] = waiting.remove(0)
    }
  }

  if not waiting.is_empty() { return none }
  desks = Map.of(plan.keys(), desk => (plan.get(desk), desk))
  chart.pupils.map(pupil => Pupil { ..pupil, desk: desks.get(pupil.id) else panic("has no desk") })
}

test "bringing a chart back agrees with copying it by hand, and a second time changes nothing" (
  seed: u16,
) {
  first = with_support(random_chart(seed), seed)
  before = later(first, seed)
  var chart = copy before
  expected = copied_by_hand(first, before) else {
    expect chart.bring_back(filed(first)) fails _
    expect chart == before
    return
  }

  chart.bring_back(filed(first))
  expect chart.pupils == expected and chart.room.desks() == first.room.desks()
  expect chart.room.style == first.room.style and chart.room.door == before.room.door
  once = copy chart
  chart.bring_back(filed(first))
  expect chart == once
}
