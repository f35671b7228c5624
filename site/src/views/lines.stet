// The line and the badge that show a problem on the plan.
import icons { Icon }
import ../rules/chart { Chart }
import ../rules/floor { Point }
import ../rules/frame { Frame }
import ../rules/needs { Problem }
import ../rules/room { Room }
import ./need_icons { icon_for }
import ./plan { Spot }

const badge_size = Point { x: 25, y: 25 }

// A line runs from a pupil's head, through its badge, to the other pupil or else to the board.
type Route { from: Point, badge: Point, to: Point }

fn route_for(room: Room, problem: Problem) -> Route {
  from = floor.head(room, problem.pupil.desk)

  // However many helpers there are, there's one badge, where their lines meet.
  if problem.need == :helper { return Route { from, badge: from, to: from } }

  if problem.need == :desk {
    return Route { from, badge: from.toward(room.facing(problem.pupil.desk), 26), to: from }
  }

  other = problem.other else {
    offset = if problem.need == :front { -30 } else { 30 }
    badge = from.toward(if room.has_tables() { :back } else { :right }, offset)
    return Route {
      from,
      badge: badge.toward(room.facing(problem.pupil.desk), -16),
      to: floor.board(room),
    }
  }

  to = floor.head(room, other.desk)
  if problem.need == :sight { return Route { from, badge: along(to, from, 30.0, 0.0), to } }

  // Each of two partners can be at the other's weaker ear, so the badge is nearer its own pupil.
  if problem.need == :partner_side {
    return Route { from, badge: along(from, to, 24.0, 0.0).toward(:front, 16), to }
  }

  // Two pupils can have several problems, so each kind bows its own way. A line to the row in
  // front bows further, to clear the name that's in between.
  bow = if room.contact(problem.pupil.desk, other.desk) is some(:in_line) { 50.0 } else { 22.0 }
  aside = match problem.need {
    :quiet => bow
    :distance => -bow
    else => 0.0
  }

  (first, last) = if (from.x, from.y) < (to.x, to.y) { (from, to) } else { (to, from) }
  Route { from, badge: along(first, last, distance(from, to) / 2.0, aside), to }
}

fn distance(a: Point, b: Point) -> F64 { F64(a.x - b.x).hypot(F64(a.y - b.y)) }

// The point that's `ahead` of `from` on the way to `to`, and then `aside` to the right.
fn along(from: Point, to: Point, ahead: F64, aside: F64) -> Point {
  (x, y) = (F64(to.x - from.x) / distance(from, to), F64(to.y - from.y) / distance(from, to))
  Point { x: from.x + whole(x * ahead - y * aside), y: from.y + whole(y * ahead + x * aside) }
}

fn whole(length: F64) -> Int {
  length.round().to_int() else panic("no two heads are in one place")
}

pub view ProblemLine(chart: Chart, problem: Problem, ...g) {
  room = chart.room
  Route { from, badge, to } = route_for(room, problem)
  board = floor.board(room)

  <g class="line" data-need={problem.need} ...>
    if problem.other is not none {
      // With this control point, the middle of the curve is at the badge.
      (x, y) = (2 * badge.x - (from.x + to.x) / 2, 2 * badge.y - (from.y + to.y) / 2)
      if problem.need == :sight {
        <path d="M{from.x} {from.y} L{to.x} {to.y}"/>
      } else {
        <path d="M{from.x} {from.y} Q{x} {y} {to.x} {to.y}"/>
      }
      <circle cx={to.x} cy={to.y} r="5"/>
    }
    if problem.need == :helper {
      for helper in chart.helpers_of(problem.pupil) {
        end = floor.head(room, helper.desk)
        <path class="to-helper" d="M{from.x} {from.y} L{end.x} {end.y}"/>
        <circle cx={end.x} cy={end.y} r="5"/>
      }
    }
    if problem.need is :front | :hearing | :sight {
      start = if problem.need == :sight { to } else { from }
      <path class="to-board" d="M{start.x} {start.y} L{board.x} {board.y + 26}"/>
    }
    <circle cx={from.x} cy={from.y} r="5"/>
  </g>
}

pub view ProblemBadge(room: Room, problem: Problem, ...Spot) {
  <Spot
    class="need-badge"
    data-need={problem.need}
    frame={Frame(room)}
    at={route_for(room, problem).badge}
    size={badge_size}
    ...
  >
    <Icon name={icon_for(problem.need)}/>
  </Spot>
}
