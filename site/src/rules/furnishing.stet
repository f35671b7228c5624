// The changes that a teacher can make to her room.
import ./chart { Chart, keeps_pins }
import ./room { Desk, Door, Room, Span, Style }

// `widen` and `deepen` count whole groups of desks, and a negative number takes some away.
pub type Alteration =
  | restyle(Style)
  | widen(Int)
  | deepen(Int)
  | toggle_aisle(column: Int)
  | toggle_desk(Desk)
  | move_door(Door)

pub fn alter(edit chart: Chart, alteration: Alteration) {
  claim keeps_pins(old chart, chart)
  claim if fails { identical(chart, old chart) }
  claim if succeeds {
    chart.room == (altered(old chart, alteration) else old chart.room)
  }

  // Nobody moves unless their desk has gone.
  claim every i, pupil in old chart.pupils {
    not chart.room.has(pupil.desk) or chart.pupils[i] == pupil
  }

  room = altered(chart, alteration) else return
  chart.refurnish(room)
}

// The room is as it was, except for any new desks at its back or on its right.
pub spec fn extends(before: Room, after: Room) -> Bool {
  after == Room { ..before, rows: after.rows, columns: after.columns }
    and after.rows >= before.rows
    and after.columns >= before.columns
}

pub spec fn rounds_up(span: Int, group: Span, rounded: Int) -> Bool {
  rounded % group == 0 and span <= rounded < span + group
}

// The alteration has been made, and the rest of the teacher's layout is as she left it.
pub spec fn changes_only(alteration: Alteration, before: Room, after: Room) -> Bool {
  has_right_size = match alteration {
    :restyle(chosen) => rounds_up(before.columns, chosen.group_columns, after.columns)
      and rounds_up(before.rows, chosen.group_rows, after.rows)
    :widen(groups) => after.rows == before.rows
      and after.columns == before.columns + groups * before.style.group_columns
    :deepen(groups) => after.columns == before.columns
      and after.rows == before.rows + groups * before.style.group_rows
    else => after.rows == before.rows and after.columns == before.columns
  }

  has_right_aisles = every column: Int {
    (after.aisles.has(column) != before.aisles.has(column)) == (alteration == :toggle_aisle(column))
  }

  has_right_gaps = every desk: Desk {
    (after.gaps.has(desk) != before.gaps.has(desk)) == (alteration == :toggle_desk(desk))
  }

  style = if alteration is :restyle(chosen) { chosen } else { before.style }
  door = if alteration is :move_door(chosen) { chosen } else { before.door }
  has_right_size
    and has_right_aisles
    and has_right_gaps
    and after.style == style
    and after.door == door
}

// It's none if the room would be too large, or have no desks.
pub fn altered(chart: Chart, alteration: Alteration) -> Room? {
  claim if result is some(after) and alteration is :widen(groups) | :deepen(groups) and groups > 0 {
    extends(chart.room, after)
  }

  claim if result is some(after) { changes_only(alteration, chart.room, after) }

  var room = chart.room
  match alteration {
    :restyle(style) => room = restyled(room, style)
    :widen(groups) => room.columns = try Span.of(room.columns + groups * room.style.group_columns)
    :deepen(groups) => room.rows = try Span.of(room.rows + groups * room.style.group_rows)
    :toggle_aisle(column) => toggle(edit room.aisles, column)
    :toggle_desk(desk) => toggle(edit room.gaps, desk)
    :move_door(door) => room.door = door
  }

  if room.desks().is_empty() { none } else { room }
}

// No desk goes, so the teacher can try each style without losing her chart.
fn restyled(room: Room, style: Style) -> Room {
  Room {
    ..room,
    style,
    columns: in_whole_groups(room.columns, style.group_columns),
    rows: in_whole_groups(room.rows, style.group_rows),
  }
}

fn in_whole_groups(span: Span, group: Span) -> Span { Span(span.ceil_div(group) * group) }

fn toggle<T: Equal + Copy + Owned>(edit items: List<T>, item: T) {
  if items.has(item) { items.retain(other => other != item) } else { items.push(item) }
}
