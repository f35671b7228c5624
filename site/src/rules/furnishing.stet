// The changes that a teacher can make to her room.
import ./chart { Chart, keeps_pins }
import ./lists { toggle }
import ./room { Desk, Door, Room, Span, Style }

// `widen` and `deepen` count whole groups of desks, and a negative number takes some away.
// A style is sized from `first`, which is the room from before the present run of styles.
pub type Alteration =
  | restyle(style: Style, first: Room)
  | widen(Int)
  | deepen(Int)
  | toggle_aisle(column: Int)
  | toggle_desk(Desk)
  | move_door(Door)

pub fn alter(edit chart: Chart, alteration: Alteration) {
  claim keeps_pins(old chart, chart)
  claim if fails { identical(chart, old chart) }
  claim if succeeds {
    chart.room == (altered(old chart.room, alteration) else old chart.room)
  }

  // Nobody moves unless their desk has gone.
  claim every i, pupil in old chart.pupils {
    not chart.room.has(pupil.desk) or chart.pupils[i] == pupil
  }

  // However many styles are tried, none is refused, moves anyone or takes one of the first room's
  // desks, and going back gives that very room.
  claim if alteration is :restyle(style, first)
      and is_in_run(old chart, first)
      and not first.desks().is_empty() {
    succeeds
      and is_in_run(chart, first)
      and chart.room.style == style
      and chart.pupils == old chart.pupils
      and every desk in first.desks() { chart.room.has(desk) }
      and (style != first.style or chart.room == first)
  }

  room = altered(chart.room, alteration) else return
  chart.refurnish(room)
}

// The room is as it was, except for any new desks at its back or on its right.
pub spec fn extends(before: Room, after: Room) -> Bool {
  after == Room { ..before, rows: after.rows, columns: after.columns }
    and after.rows >= before.rows
    and after.columns >= before.columns
}

pub spec fn rounds_up(span: Int, group: Span, rounded: Int) -> Bool {
  rounded % group == 0 and span <= rounded < span + group
}

// The alteration has been made, and the rest of the teacher's layout is as she left it.
pub spec fn changes_only(alteration: Alteration, before: Room, after: Room) -> Bool {
  has_right_size = match alteration {
    :restyle(chosen, first) if chosen == first.style =>
      after.rows == first.rows and after.columns == first.columns
    :restyle(chosen, first) => rounds_up(first.columns, chosen.group_columns, after.columns)
      and rounds_up(first.rows, chosen.group_rows, after.rows)
    :widen(groups) => after.rows == before.rows
      and after.columns == before.columns + groups * before.style.group_columns
    :deepen(groups) => after.columns == before.columns
      and after.rows == before.rows + groups * before.style.group_rows
    else => after.rows == before.rows and after.columns == before.columns
  }

  has_right_aisles = every column: Int {
    (after.aisles.has(column) != before.aisles.has(column)) == (alteration == :toggle_aisle(column))
  }

  has_right_gaps = every desk: Desk {
    (after.gaps.has(desk) != before.gaps.has(desk)) == (alteration == :toggle_desk(desk))
  }

  style = if alteration is :restyle(chosen, _) { chosen } else { before.style }
  door = if alteration is :move_door(chosen) { chosen } else { before.door }
  has_right_size
    and has_right_aisles
    and has_right_gaps
    and after.style == style
    and after.door == door
}

// It's none if the room would be too large, or have no desks.
pub fn altered(before: Room, alteration: Alteration) -> Room? {
  claim if result is some(after) and alteration is :widen(groups) | :deepen(groups) and groups > 0 {
    extends(before, after)
  }

  claim if result is some(after) { changes_only(alteration, before, after) }

  var room = before
  match alteration {
    :restyle(style, first) => restyle(edit room, style, first)
    :widen(groups) => room.columns = try Span.of(room.columns + groups * room.style.group_columns)
    :deepen(groups) => room.rows = try Span.of(room.rows + groups * room.style.group_rows)
    :toggle_aisle(column) => toggle(edit room.aisles, column)
    :toggle_desk(desk) => toggle(edit room.gaps, desk)
    :move_door(door) => room.door = door
  }

  if room.desks().is_empty() { none } else { room }
}

// None of the first room's desks goes, so the teacher can try each style without losing her chart.
fn restyle(edit room: Room, style: Style, first: Room) {
  room.style = style

  // Going back isn't rounded, since a room in an edited backup may have part of a group.
  if style == first.style {
    (room.columns, room.rows) = (first.columns, first.rows)
  } else {
    room.columns = in_whole_groups(first.columns, style.group_columns)
    room.rows = in_whole_groups(first.rows, style.group_rows)
  }
}

fn in_whole_groups(span: Span, group: Span) -> Span { Span(span.ceil_div(group) * group) }

// A run of styles has changed only the first room's style and size, and everyone is still at one
// of its desks. That's true of any chart and its own room, which is how a run starts.
pub spec fn is_in_run(chart: Chart, first: Room) -> Bool {
  first == Room { ..chart.room, style: first.style, rows: first.rows, columns: first.columns }
    and every pupil in chart.pupils { first.has(pupil.desk) }
}
