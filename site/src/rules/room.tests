// Draws the room as seen from one desk, which is *. L and R are its elbows, T is the rest of its
// table, and I is in line with it.
fn contacts_of(room: Room, row: Position, column: Position) -> List<Text> {
  desk = Desk { row, column }
  var lines: List<Text> = List.filled(room.rows, "")
  for other in room.places() {
    lines[other.row].add(match room.contact(desk, other) {
      some(:left_elbow) => "L"
      some(:right_elbow) => "R"
      some(:same_table) => "T"
      some(:in_line) => "I"
      none => if other == desk { "*" } else { "." }
    })
  }

  lines
}

test "in rows, neighbors sit beside, in front and behind" {
  room = Room { style: :rows, columns: 4, rows: 4 }
  expect contacts_of(room, 1, 1) == [".I..", "L*R.", ".I..", "...."]
}

test "an aisle or a missing desk parts a row" {
  room = Room { style: :rows, columns: 4, rows: 1 }
  expect contacts_of(Room { ..room, aisles: [1] }, 0, 1) == ["L*.."]
  expect contacts_of(Room { ..room, aisles: [1] }, 0, 2) == ["..*R"]
  expect contacts_of(Room { ..room, gaps: [Desk { row: 0, column: 2 }] }, 0, 1) == ["L*.."]
}

test "a pair has an aisle on each side, whatever aisles the rows had" {
  room = Room { style: :pairs, columns: 6, rows: 2, aisles: [2] }
  expect contacts_of(room, 0, 2) == ["..*R..", "..I..."]
}

test "a table's pupils are neighbors, and the next table's aren't" {
  room = Room { style: :fours, columns: 4, rows: 4 }
  expect contacts_of(room, 1, 1) == ["TR..", "T*..", "....", "...."]
  expect contacts_of(room, 2, 2) == ["....", "....", "..*T", "..RT"]
}

test "a long table is one table until its middle is taken away" {
  var room = Room { style: :sixes, columns: 2, rows: 3 }
  expect contacts_of(room, 1, 0) == ["LT", "*T", "RT"]
  room.gaps.push(Desk { row: 1, column: 0 })
  expect contacts_of(room, 0, 0) == ["*T", ".T", "TT"]
  room.gaps.push(Desk { row: 1, column: 1 })
  expect contacts_of(room, 0, 0) == ["*T", "..", ".."]
  expect room.desks().size == 4
}
