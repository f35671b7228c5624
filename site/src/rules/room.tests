import ./fixtures { desk_at }

// Draws the room as seen from one desk, which is *. L and R are its elbows, T is the rest of its
// table, and I is in line with it.
fn contacts_of(room: Room, row: Position, column: Position) -> List<Text> {
  desk = Desk { row, column }
  var lines: List<Text> = List.filled(room.rows, "")
  for other in room.places() {
    lines[other.row].add(match room.contact(desk, other) {
      some(:left_elbow) => "L"
      some(:right_elbow) => "R"
      some(:same_table) => "T"
      some(:in_line) => "I"
      none => if other == desk { "*" } else { "." }
    })
  }

  lines
}

test "in rows, neighbors sit beside, in front and behind" {
  room = Room { style: :rows, columns: 4, rows: 4 }
  expect contacts_of(room, 1, 1) == [".I..", "L*R.", ".I..", "...."]
}

test "an aisle or a missing desk parts a row" {
  room = Room { style: :rows, columns: 4, rows: 1 }
  expect contacts_of(Room { ..room, aisles: [1] }, 0, 1) == ["L*.."]
  expect contacts_of(Room { ..room, aisles: [1] }, 0, 2) == ["..*R"]
  expect contacts_of(Room { ..room, gaps: [Desk { row: 0, column: 2 }] }, 0, 1) == ["L*.."]
}

test "a pair has an aisle on each side, whatever aisles the rows had" {
  room = Room { style: :pairs, columns: 6, rows: 2, aisles: [2] }
  expect contacts_of(room, 0, 2) == ["..*R..", "..I..."]
}

test "a table's pupils are neighbors, and the next table's aren't" {
  room = Room { style: :fours, columns: 4, rows: 4 }
  expect contacts_of(room, 1, 1) == ["TR..", "T*..", "....", "...."]
  expect contacts_of(room, 2, 2) == ["....", "....", "..*T", "..RT"]
}

test "a long table is one table until its middle is taken away" {
  var room = Room { style: :sixes, columns: 2, rows: 3 }
  expect contacts_of(room, 1, 0) == ["LT", "*T", "RT"]
  room.gaps.push(Desk { row: 1, column: 0 })
  expect contacts_of(room, 0, 0) == ["*T", ".T", "TT"]
  room.gaps.push(Desk { row: 1, column: 1 })
  expect contacts_of(room, 0, 0) == ["*T", "..", ".."]
  expect room.desks().size == 4
}

test "a room that's arranged as another keeps its door, and what the other doesn't show" {
  (pillar, corner, hidden) = (desk_at(4, 0), desk_at(0, 0), desk_at(5, 5))
  room = Room { style: :rows, columns: 6, rows: 5, aisles: [0, 4], gaps: [corner, pillar] }
  model = Room {
    style: :rows,
    columns: 4,
    rows: 2,
    aisles: [1, 3],
    gaps: [hidden, desk_at(1, 3)],
    door: :back_left,
  }

  expected = Room { ..model, aisles: [4, 1], gaps: [pillar, desk_at(1, 3)], door: room.door }
  expect room.arranged_as(model) == expected
  expect room.arranged_as(Room { ..model, style: :pairs }).aisles == [0, 4]
}

test "a room whose desks already stand that way doesn't change at all" {
  gaps = [desk_at(0, 0), desk_at(1, 1)]
  room = Room { style: :rows, columns: 4, rows: 2, aisles: [0, 2], gaps }
  expect room.arranged_as(Room { ..room, aisles: [2, 0, 7], gaps: gaps.reversed() }) == room
}
