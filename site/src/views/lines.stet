// The line and the badge that show a problem on the plan.
import icons { Icon }
import ../rules/chart { Chart }
import ../rules/floor { Point, desk_depth, desk_width }
import ../rules/frame { Frame }
import ../rules/history { Pair }
import ../rules/needs { Need, Problem }
import ../rules/room { Room, Wall }
import ./plan { Spot }

const badge_size = Point { x: 25, y: 25 }
const repeat_size = Point { x: 19, y: 19 }

pub table icon_for(need: Need) -> icons.Drawing {
  :front        => icons.presentation
  :hearing      => icons.ear
  :partner_side => icons.ear_off
  :sight        => icons.eye_off
  :elbows       => icons.hand
  :helper       => icons.handshake
  :desk         => icons.armchair
  :quiet        => icons.message_circle
  :distance     => icons.zap
}

// A line runs from a pupil's head, through its badge, to the other pupil or else to the board.
type Route { from: Point, badge: Point, to: Point }

fn route_for(room: Room, problem: Problem) -> Route {
  from = floor.head(room, problem.pupil.desk)

  // However many helpers there are, there's one badge, where their lines meet.
  if problem.need == :helper { return Route { from, badge: from, to: from } }

  if problem.need == :desk {
    return Route { from, badge: from.toward(room.facing(problem.pupil.desk), 26), to: from }
  }

  other = problem.other else {
    offset = if problem.need == :front { -30 } else { 30 }
    badge = from.toward(if room.has_tables() { :back } else { :right }, offset)
    return Route {
      from,
      badge: badge.toward(room.facing(problem.pupil.desk), -16),
      to: floor.board(room),
    }
  }

  to = floor.head(room, other.desk)
  if problem.need == :sight { return Route { from, badge: along(to, from, 30.0, 0.0), to } }

  // Each of two partners can be at the other's weaker ear, so the badge is nearer its own pupil.
  if problem.need == :partner_side {
    return Route { from, badge: along(from, to, 24.0, 0.0).toward(:front, 16), to }
  }

  // Two pupils can have several problems, so each kind bows its own way. A line to the row in
  // front bows further, to clear the name that's in between.
  bow = if room.contact(problem.pupil.desk, other.desk) is some(:in_line) { 50.0 } else { 22.0 }
  aside = match problem.need {
    :quiet => bow
    :distance => -bow
    else => 0.0
  }

  (first, last) = if (from.x, from.y) < (to.x, to.y) { (from, to) } else { (to, from) }
  Route { from, badge: along(first, last, distance(from, to) / 2.0, aside), to }
}

fn distance(a: Point, b: Point) -> F64 { F64(a.x - b.x).hypot(F64(a.y - b.y)) }

// The point that's `ahead` of `from` on the way to `to`, and then `aside` to the right.
fn along(from: Point, to: Point, ahead: F64, aside: F64) -> Point {
  (x, y) = (F64(to.x - from.x) / distance(from, to), F64(to.y - from.y) / distance(from, to))
  Point { x: from.x + whole(x * ahead - y * aside), y: from.y + whole(y * ahead + x * aside) }
}

fn whole(length: F64) -> Int {
  length.round().to_int() else panic("no two heads are in one place")
}

pub view ProblemLine(chart: Chart, problem: Problem, ...g) {
  room = chart.room
  Route { from, badge, to } = route_for(room, problem)
  board = floor.board(room)

  <g class="line" data-need={problem.need} ...>
    if problem.other is not none {
      // With this control point, the middle of the curve is at the badge.
      (x, y) = (2 * badge.x - (from.x + to.x) / 2, 2 * badge.y - (from.y + to.y) / 2)
      if problem.need == :sight {
        <path d="M{from.x} {from.y} L{to.x} {to.y}"/>
      } else {
        <path d="M{from.x} {from.y} Q{x} {y} {to.x} {to.y}"/>
      }
      <circle cx={to.x} cy={to.y} r="5"/>
    }
    if problem.need == :helper {
      for helper in chart.helpers_of(problem.pupil) {
        end = floor.head(room, helper.desk)
        <path class="to-helper" d="M{from.x} {from.y} L{end.x} {end.y}"/>
        <circle cx={end.x} cy={end.y} r="5"/>
      }
    }
    if problem.need is :front | :hearing | :sight {
      start = if problem.need == :sight { to } else { from }
      <path class="to-board" d="M{start.x} {start.y} L{board.x} {board.y + 26}"/>
    }
    <circle cx={from.x} cy={from.y} r="5"/>
  </g>
}

pub view ProblemBadge(room: Room, problem: Problem, ...Spot) {
  <Spot
    class="need-badge"
    data-need={problem.need}
    frame={Frame(room)}
    at={route_for(room, problem).badge}
    size={badge_size}
    ...
  >
    <Icon name={icon_for(problem.need)}/>
  </Spot>
}

// Names are in the middles of the desks, so an old pairing's badge is on a front or back edge.
fn repeat_route(room: Room, pair: Pair) -> Route {
  (a, b) = (pair.first.desk, pair.second.desk)
  (near, far) = if (a.row, a.column) < (b.row, b.column) { (a, b) } else { (b, a) }
  (start, end) = (floor.center(room, near), floor.center(room, far))

  if near.row == far.row {
    ends_table = room.has_tables() and (near.row + 1) % room.style.group_rows == 0
    wall: Wall = if ends_table { :back } else { :front }
    badge = start.toward(:right, desk_width / 2).toward(wall, desk_depth / 2)
    return Route { from: start.toward(wall, 24), badge, to: end.toward(wall, 24) }
  }

  // The line is moved sideways, so that each pairing at a table crosses the edge at its own place.
  shift = if far.row - near.row == 1 { 20 } else if near.column == far.column { 40 } else { 15 }
  side = room.facing(far)
  (from, to) = (start.toward(side, -shift), end.toward(side, -shift))
  x = to.x - (to.x - from.x) * (desk_depth / 2) / (to.y - from.y)
  Route { from, badge: Point { x, y: to.y - desk_depth / 2 }, to }
}

pub view RepeatLine(room: Room, pair: Pair) {
  Route { from, badge, to } = repeat_route(room, pair)

  <path class="repeat" d="M{from.x} {from.y} L{badge.x} {badge.y} L{to.x} {to.y}"/>
}

pub view RepeatBadge(room: Room, pair: Pair) {
  at = repeat_route(room, pair).badge

  <Spot class="need-badge repeat" frame={Frame(room)} at={at} size={repeat_size}>
    <Icon name={icons.repeat}/>
  </Spot>
}
