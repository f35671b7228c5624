// The dashed line and the badge that join two partners who have sat together before. Lengths are
// in the floor's units, in which a desk is 100 by 72.
import icons { Icon }
import ../rules/floor { Point, desk_depth, desk_width }
import ../rules/frame { Frame }
import ../rules/history { Pair }
import ../rules/room { Desk, Room, Wall }
import ./plan { Spot }

const badge_size = Point { x: 19, y: 19 }

// Within one row, a line's ends are this far from the middles of the desks, toward its badge.
const shift_in_row = 24

// Between rows, a line is moved sideways, so that each pairing at a table crosses the edge of a
// desk at its own place.
const shift_to_next_row = 20
const shift_between_ends = 40
const shift_between_corners = 15

// Names are in the middles of the desks, so the badge is on a front or back edge.
type Route { from: Point, badge: Point, to: Point }

fn route_for(room: Room, pair: Pair) -> Route {
  (a, b) = (pair.first.desk, pair.second.desk)
  (near, far) = if (a.row, a.column) < (b.row, b.column) { (a, b) } else { (b, a) }
  if near.row == far.row { within_row(room, near, far) } else { between_rows(room, near, far) }
}

fn within_row(room: Room, left: Desk, right: Desk) -> Route {
  (start, end) = (floor.center(room, left), floor.center(room, right))
  ends_table = room.has_tables() and (left.row + 1) % room.style.group_rows == 0
  wall: Wall = if ends_table { :back } else { :front }
  badge = start.toward(:right, desk_width / 2).toward(wall, desk_depth / 2)
  Route { from: start.toward(wall, shift_in_row), badge, to: end.toward(wall, shift_in_row) }
}

// The badge is where the line crosses the front edge of the far desk.
fn between_rows(room: Room, near: Desk, far: Desk) -> Route {
  shift = match (far.row - near.row, far.column - near.column) {
    (1, _) => shift_to_next_row
    (_, 0) => shift_between_ends
    else => shift_between_corners
  }

  from = floor.center(room, near).toward(room.facing(far), -shift)
  to = floor.center(room, far).toward(room.facing(far), -shift)
  x = to.x - (to.x - from.x) * (desk_depth / 2) / (to.y - from.y)
  Route { from, badge: Point { x, y: to.y - desk_depth / 2 }, to }
}

pub view RepeatLine(room: Room, pair: Pair) {
  Route { from, badge, to } = route_for(room, pair)

  <path class="repeat" d="M{from.x} {from.y} L{badge.x} {badge.y} L{to.x} {to.y}"/>
}

pub view RepeatBadge(room: Room, pair: Pair) {
  at = route_for(room, pair).badge

  <Spot class="need-badge repeat" frame={Frame(room)} at={at} size={badge_size}>
    <Icon name={icons.repeat}/>
  </Spot>
}
