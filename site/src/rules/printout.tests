import ./floor
import ./frame { Frame }
import ./fixtures { chart_of }
import ./room { Door }

// The names in the order that they're read off the paper.
fn as_read(door: Door, viewpoint: Viewpoint) -> Text {
  var chart = chart_of(:rows, ["A B C", "D E F"])
  chart.refurnish(Room { ..chart.room, door })
  printed = sheet(chart, viewpoint)
  frame = Frame(printed.room, near: printed.near)
  cards = printed.cards.sorted_by(card => {
    at = frame.place(floor.center(printed.room, card.desk))
    (at.y, at.x)
  })

  cards.map(card => card.name).join("")
}

test "the teacher has the front row nearest, wherever the door is" {
  for door in Door.all { expect as_read(door, :teacher) == "FEDCBA" }
}

test "the view from the door turns with the door's wall" {
  expect as_read(:back_left, :door) == "ABCDEF"
  expect as_read(:left_front, :door) == "CFBEAD"
  expect as_read(:right_back, :door) == "DAEBFC"
}

test "the door is on the bottom edge of its own view" {
  for door in Door.all {
    room = Room { style: :pairs, columns: 6, rows: 2, door }
    frame = Frame(room, near: door.wall)
    expect frame.place(floor.door(room)).y == frame.size().y
  }
}
