// Where everything stands on a room's floor. The sight lines are worked out from these positions,
// and the plans are drawn from them. x runs to the right, and y away from the board.
import ./room { Desk, Room, Wall }

pub const desk_width = 100
pub const desk_depth = 72

// How far a pupil's head is from the edge of their desk.
const head_gap = 20

// A sight line that passes closer than this to the middle of a head is cut by it.
const shoulder_reach = 40

const front_margin = 132
const back_margin = 104

pub data Point { x: Int, y: Int }

pub fn Point.minus(self, other: Point) -> Point { Point { x: @x - other.x, y: @y - other.y } }

pub fn Point.toward(self, wall: Wall, distance: Int) -> Point {
  match wall {
    :front => Point { x: @x, y: @y - distance }
    :right => Point { x: @x + distance, y: @y }
    :back => Point { x: @x, y: @y + distance }
    :left => Point { x: @x - distance, y: @y }
  }
}

// This is positive if `other` is to the right of someone at `eye` who looks at `ahead`. Its size
// is `other`'s distance from that line, times the distance from `eye` to `ahead`.
pub fn rightward(eye: Point, ahead: Point, other: Point) -> Int {
  (gaze, offset) = (ahead.minus(eye), other.minus(eye))
  gaze.x * offset.y - gaze.y * offset.x
}

// Between tables, there has to be room for two chairs as well.
pub fn aisle_width(room: Room) -> Int {
  if room.has_tables() { 116 } else { 48 }
}

fn tier_gap(room: Room) -> Int {
  if room.has_tables() { 52 } else { 60 }
}

fn side_margin(room: Room) -> Int {
  if room.has_tables() { 100 } else { 68 }
}

pub fn left_edge(room: Room, column: Int) -> Int {
  if column <= 0 { return side_margin(room) }
  aisle = if room.has_aisle_after(column - 1) { aisle_width(room) } else { 0 }
  left_edge(room, column - 1) + desk_width + aisle
}

pub fn center(room: Room, desk: Desk) -> Point {
  front_edge = front_margin + desk.row * desk_depth + room.tier(desk) * tier_gap(room)
  Point { x: left_edge(room, desk.column) + desk_width / 2, y: front_edge + desk_depth / 2 }
}

pub fn head(room: Room, desk: Desk) -> Point {
  to_edge = if room.has_tables() { desk_width / 2 } else { desk_depth / 2 }
  center(room, desk).toward(room.facing(desk), -(to_edge + head_gap))
}

// The back right corner, whose x and y are the room's width and depth.
pub fn far_corner(room: Room) -> Point {
  last = center(room, Desk { row: room.rows - 1, column: room.columns - 1 })
  Point { x: last.x + desk_width / 2 + side_margin(room), y: last.y + desk_depth / 2 + back_margin }
}

// The middle of the board, which is also where the teacher speaks from.
pub fn board(room: Room) -> Point { Point { x: far_corner(room).x / 2, y: 0 } }

// The teacher's desk is in the front corner that's away from the door.
pub fn teachers_desk(room: Room) -> Point {
  is_door_left = door(room).x < board(room).x
  Point { x: if is_door_left { far_corner(room).x - 90 } else { 90 }, y: 76 }
}

pub fn door(room: Room) -> Point {
  corner = far_corner(room)
  match room.door {
    :left_front => Point { x: 0, y: 70 }
    :left_back => Point { x: 0, y: corner.y - 70 }
    :right_front => Point { x: corner.x, y: 70 }
    :right_back => Point { x: corner.x, y: corner.y - 70 }
    :back_left => Point { x: 70, y: corner.y }
    :back_right => Point { x: corner.x - 70, y: corner.y }
  }
}

// Whether the pupil at `desk` has to look past the one at `other` to see the board. From the front
// corners of a wide room, that can be someone in the same row.
pub fn is_in_sight_line(room: Room, desk: Desk, other: Desk) -> Bool {
  if other.row > desk.row { return false }

  (eye, target, obstacle) = (head(room, desk), board(room), head(room, other))
  (gaze, offset) = (target.minus(eye), obstacle.minus(eye))
  is_ahead = gaze.x * offset.x + gaze.y * offset.y > 0
  aside = rightward(eye, target, obstacle)
  is_ahead and aside * aside < shoulder_reach * shoulder_reach * (gaze.x * gaze.x + gaze.y * gaze.y)
}

pub type Side = left | right

// The side that the teacher's voice comes from. It's none if she's ahead, give or take a desk.
pub fn teacher_side(room: Room, desk: Desk) -> Side? {
  // Someone who sits sideways always has one ear toward the board.
  spec across = board(room).x - center(room, desk).x
  claim result == match room.style {
    :rows | :pairs if across >= desk_width => some(Side.right)
    :rows | :pairs if across <= -desk_width => some(Side.left)
    :rows | :pairs => none
    :fours | :sixes => some(if desk.column % 2 == 0 { Side.left } else { Side.right })
  }

  ear = head(room, desk)
  aside = rightward(ear, ear.toward(room.facing(desk), 1), board(room))
  if aside.abs() < desk_width { none } else if aside > 0 { :right } else { :left }
}

// Two desks that are next in a row are neighbors just when the plan shows them touching.
pub proof fn neighbors_touch(room: Room, a: Desk, b: Desk) {
  require room.has(a) and room.has(b) and b.row == a.row and b.column == a.column + 1
  claim room.are_neighbors(a, b) == (center(room, b).x - center(room, a).x == desk_width)
}

// The same goes for desks at tables, from the front to the back.
pub proof fn table_mates_touch(room: Room, a: Desk, b: Desk) {
  require room.has_tables()
  require room.has(a) and room.has(b) and b.column == a.column and b.row == a.row + 1
  claim room.are_neighbors(a, b) == (center(room, b).y - center(room, a).y == desk_depth)
}

// A pupil's left elbow is at the desk that touches theirs on the left, as they sit. In rows they
// face the board, and at a table they face its other side.
pub proof fn left_elbow_is_on_the_left(room: Room, a: Desk, b: Desk) {
  require room.has(a) and room.has(b)
  claim (room.contact(a, b) == some(:left_elbow))
    == (room.are_neighbors(a, b) and match room.style {
      :rows | :pairs => b.column == a.column - 1
      :fours | :sixes => b.column == a.column
        and b.row == a.row + if a.column % 2 == 0 { -1 } else { 1 }
    })

  // The plan agrees, for someone who looks from their chair across their desk.
  claim if room.contact(a, b) == some(:left_elbow) {
    rightward(head(room, a), center(room, a), head(room, b)) < 0
  }
}
