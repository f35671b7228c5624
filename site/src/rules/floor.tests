import ./fixtures { desk_at, random_chart }

fn looked_past(room: Room, desk: Desk) -> List<Desk> {
  room.desks().filter(other => is_in_sight_line(room, desk, other))
}

test "an aisle moves the desks beyond it, and widens the room" {
  room = Room { style: :rows, columns: 3, rows: 2, aisles: [1] }
  expect room.desks().map(desk => center(room, desk).x) == [118, 218, 366, 118, 218, 366]
  expect far_corner(room) == Point { x: 484, y: 440 }
}

test "a pupil sits behind a desk, or on the outside of a table" {
  expect head(Room { style: :pairs, columns: 2, rows: 1 }, desk_at(0, 0))
    == Point { x: 118, y: 224 }
  tables = Room { style: :fours, columns: 2, rows: 2 }
  expect head(tables, desk_at(0, 0)) == Point { x: 80, y: 168 }
  expect head(tables, desk_at(1, 1)) == Point { x: 320, y: 240 }
}

test "a sight line runs straight from the middle, and slants from the side" {
  room = Room { style: :rows, columns: 7, rows: 3 }
  expect looked_past(room, desk_at(2, 3)) == [desk_at(0, 3), desk_at(1, 3)]
  expect looked_past(room, desk_at(1, 0)) == [desk_at(0, 1)]
  expect looked_past(room, desk_at(1, 6)) == [desk_at(0, 5)]
  expect looked_past(room, desk_at(0, 0)) == []
}

// Walks from a pupil's eye to the middle of the front wall, and returns how near that comes to a
// head.
fn closest_approach(room: Room, eye: Point, other: Point) -> F64 {
  (across, ahead) = (F64(far_corner(room).x) / 2.0 - F64(eye.x), F64(eye.y))
  var closest = ahead
  for step in 0..=500 {
    part = F64(step) / 500.0
    (x, y) = (F64(eye.x) + across * part, ahead * (1.0 - part))
    closest = min(closest, (x - F64(other.x)).hypot(y - F64(other.y)))
  }

  closest
}

fn agrees_with_a_walk(room: Room, desk: Desk) -> Bool {
  room.desks().filter(other => other != desk).all(other => {
    closest = closest_approach(room, head(room, desk), head(room, other))

    // The walk's steps can overstate a distance by a little.
    if is_in_sight_line(room, desk, other) { closest < 40.1 } else { closest >= 40.0 }
  })
}

test "a head is in a sight line just when a walk along that line brushes it" (seed: u16) {
  room = random_chart(seed).room
  for desk in room.desks() { expect agrees_with_a_walk(room, desk) }
}

test "a walk agrees in a room of any size" (room: Room, desk: Desk) {
  expect agrees_with_a_walk(room, desk_at(desk.row % room.rows, desk.column % room.columns))
}

test "the teacher is heard on the right from the left of the room" {
  room = Room { style: :rows, columns: 4, rows: 1 }
  expect room.desks().map(desk => teacher_side(room, desk))
    == [some(:right), none, none, some(:left)]
}

test "at a table, the side that the teacher is on goes by which way a pupil faces" {
  room = Room { style: :fours, columns: 4, rows: 2 }
  for desk in room.desks() {
    expect teacher_side(room, desk)
      == some(if desk.column % 2 == 0 { Side.left } else { Side.right })
  }
}
