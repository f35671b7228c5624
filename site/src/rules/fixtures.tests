// The charts and classes that the tests share. ../driver.tests has the steps for the page.
import random
import time
import ./chart { Chart }
import ./floor { Side }
import ./history { EarlierChart, Partnerships }
import ./pupil { Height, Notes }
import ./room { Desk, Door, Position, Room, Span, Style }
import ./school { Class }

// The first version of the page wrote this.
pub const first_backup: Str = embed "first_backup.json"

// A new class's room has four rows as long as this.
pub const empty_row = "- - - - - -"

pub fn desk_at(row: Position, column: Position) -> Desk { Desk { row, column } }

// Builds a chart from its rows, front first, such as ["Ann:short:left Bo", "- Cy:pinned"]. A dash
// is an empty desk. The ids count from 1, in the order that the names are written, and "Cy:1" is
// to be kept apart from the first. "Ann:with2" has the second as a helper.
pub fn chart_of(style: Style, rows: [Str], aisles: List<Int> = []) -> Chart {
  cells = rows.map(row => row.words().list())
  var chart = Chart(Room { style, columns: cells[0].size, rows: rows.size, aisles })
  for desk in chart.room.desks() {
    words = cells[desk.row][desk.column].split(':').list()
    if words[0] == "-" { continue }
    id = chart.add(words[0])
    chart.describe(id, words[0], notes_of(words[1..]))
    chart.swap(chart.pupils[id - 1].desk, desk)
    chart.set_pinned(id, words.has("pinned"))
  }

  chart
}

fn notes_of(words: [Str]) -> Notes {
  Notes {
    height: Height.all.first_where(height => words.has(height.name)) else :average,
    is_left_handed: words.has("left"),
    better_ear: Side.all.first_where(side => words.has("{side.name}_ear")),
    needs_front: words.has("front"),
    is_chatty: words.has("chatty"),
    keep_from: words.filter_map(word => word.to_int()),
    helpers: words.filter_map(word => word.strip_prefix("with")?.to_int()),
    is_protected: words.has("protected"),
  }
}

// A new class, with only its front row in use.
pub fn otters(front_row: Str = "Ann Bo Cy Dev - -") -> Class {
  rows = [front_row, empty_row, empty_row, empty_row]
  Class { name: "Otters", chart: chart_of(:pairs, rows, aisles: [2]) }
}

// A second class, for tests that need two.
pub fn wrens() -> Class { Class { name: "Wrens", chart: chart_of(:pairs, ["Eli -"]) } }

// Seats pupils whose names are single letters in this order, from the first desk on.
pub fn reseated(chart: Chart, order: Str) -> Chart {
  var moved = chart
  for i, desk in chart.room.desks()[..order.size] {
    from = moved.pupils.first_where(pupil => pupil.name[0] == order[i])?.desk
    moved.swap(from else panic("nobody has that letter"), desk)
  }

  moved
}

pub fn rows_of(chart: Chart) -> List<Text> {
  names = chart.room.places().map(desk => "{chart.pupil_at(desk)?.name else "-"}")
  names.chunks(chart.room.columns).map(row => row.join(" "))
}

// A small class with many needs, in a room of any style that has aisles, gaps and empty desks.
pub fn random_chart(seed: u16) -> Chart {
  var rng = random.new(seed)
  style = Style.all[rng.below(4)]
  var room = Room {
    style,
    columns: Span(2 + 2 * rng.below(3)),
    rows: Span(style.group_rows * (1 + rng.below(4 / style.group_rows))),
    aisles: [rng.below(5)],
    door: Door.all[rng.below(6)],
  }

  room.gaps = room.places().filter(_ => rng.chance(0.1))

  var chart = Chart(room)
  for _ in 0..room.desks().size - rng.below(4) {
    id = chart.add("")
    chart.describe(id, "P{id}", random_notes(edit rng, id))
    chart.set_pinned(id, rng.chance(0.15))
  }

  chart
}

// The same, with about half of its desks empty.
pub fn sparse_chart(seed: u16) -> Chart {
  var chart = random_chart(seed)
  for id in 1..chart.pupils.size by 2 { chart.remove(id) }

  chart
}

// Gives support plans to some of a class.
pub fn with_support(chart: Chart, seed: u16) -> Chart {
  var supported = chart, rng = random.new(Int(seed) + (1 << 16))
  for pupil in chart.pupils {
    var notes = copy pupil.notes
    if rng.chance(0.25) {
      others = chart.pupils.filter(it => it.id != pupil.id and not notes.keep_from.has(it.id))
      notes.helpers = others.filter(_ => rng.below(others.size) < 2).map(other => other.id)
    }

    if rng.chance(0.2) {
      notes.suitable_desks = chart.room.places().filter(_ => rng.chance(0.3))
    }

    notes.is_protected = rng.chance(0.35)
    supported.describe(pupil.id, pupil.name, notes)
  }

  supported
}

// Each chart that's one swap away.
pub fn after_each_swap(chart: Chart) -> List<Chart> {
  desks = chart.room.desks()
  chart.pupils.flat_map(pupil => desks.map(desk => chart.swapped(pupil.desk, desk)))
}

fn random_notes(edit rng: random.Rng, id: Int) -> Notes {
  Notes {
    height: Height.all[rng.below(3)],
    is_left_handed: rng.chance(0.3),
    better_ear: Side.all.get(rng.below(8)),
    needs_front: rng.chance(0.15),
    is_chatty: rng.chance(0.3),
    keep_from: if id > 1 and rng.chance(0.2) { [1 + rng.below(id - 1)] } else { [] },
  }
}

pub fn as_earlier(charts: [Chart]) -> List<EarlierChart> {
  day = time.Date.parse("2026-09-01") else panic("that's a date")
  List.filled_by(charts.size, i => history.remember(charts[i], "Chart {i + 1}", day))
}

pub fn partnerships_in(charts: [Chart]) -> Partnerships { Partnerships(as_earlier(charts)) }

// A history of this many charts, in each of which the class sat at random.
pub fn partnerships_among(chart: Chart, count: u8) -> Partnerships {
  var mixed = chart, charts = List<Chart>(), rng = random.new(count)
  desks = chart.room.desks()
  for _ in 0..count {
    for desk in desks { mixed.swap(desk, desks[rng.below(desks.size)]) }
    charts.push(mixed)
  }

  partnerships_in(charts)
}
