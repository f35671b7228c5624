// The lines and the badge that show a broken need on the plan. `drawing_for` has an arm for each
// need. Lengths are in the floor's units, in which a desk is 100 by 72.
import icons { Icon }
import ../rules/chart { Chart }
import ../rules/floor { Point }
import ../rules/frame { Frame }
import ../rules/needs { Problem }
import ../rules/room { Desk, Room }
import ./need_icons { icon_for }
import ./plan { Spot }

const badge_size = Point { x: 25, y: 25 }

// A pupil can have several broken needs, so each kind of badge has its own place. These are
// measured from the pupil's head.
const to_desk = 26
const to_shoulder = 30
const behind_shoulder = 16
const toward_partner = 24.0
const off_partner_line = 16

// This one is measured from the head that's in the way.
const from_blocker = 30.0

// A curve to the row in front bows further, to clear the name that's in between.
const usual_bow = 22.0
const bow_between_rows = 50.0

// A line to the board stops at its face.
const board_depth = 26

// What joins the pupil's head to whoever else is involved. A curve goes through the badge.
type Line = straight(to: Point) | curve(to: Point) | to_each_helper

type Drawing { badge: Point, line: Line? = none, to_board_from: Point? = none }

fn drawing_for(room: Room, problem: Problem) -> Drawing {
  desk = problem.pupil.desk
  head = floor.head(room, desk)
  match problem.need {
    :front => Drawing { badge: at_shoulder(room, desk, -to_shoulder), to_board_from: head }
    :hearing => Drawing { badge: at_shoulder(room, desk, to_shoulder), to_board_from: head }
    :partner_side => {
      // Each of two partners can be at the other's weaker ear, so a badge is near its own pupil.
      partner = floor.head(room, other_desk(problem))
      badge = along(head, partner, toward_partner, 0.0).toward(:front, off_partner_line)
      Drawing { badge, line: :curve(partner) }
    }
    :sight => {
      blocker = floor.head(room, other_desk(problem))
      badge = along(blocker, head, from_blocker, 0.0)
      Drawing { badge, line: :straight(blocker), to_board_from: blocker }
    }
    :elbows => badge_halfway(room, problem, 0.0)
    :helper => Drawing { badge: head, line: :to_each_helper }
    :desk => Drawing { badge: head.toward(room.facing(desk), to_desk) }
    // Two pupils can have both of these, so they bow opposite ways.
    :quiet => badge_halfway(room, problem, bow(room, problem))
    :distance => badge_halfway(room, problem, -bow(room, problem))
  }
}

fn other_desk(problem: Problem) -> Desk {
  problem.other?.desk else panic("this need is between two pupils")
}

fn at_shoulder(room: Room, desk: Desk, aside: Int) -> Point {
  beside = floor.head(room, desk).toward(if room.has_tables() { :back } else { :right }, aside)
  beside.toward(room.facing(desk), -behind_shoulder)
}

fn bow(room: Room, problem: Problem) -> F64 {
  contact = room.contact(problem.pupil.desk, other_desk(problem))
  if contact is some(:in_line) { bow_between_rows } else { usual_bow }
}

// A curve between the two pupils. Which way is `aside` doesn't depend on whose need it is.
fn badge_halfway(room: Room, problem: Problem, aside: F64) -> Drawing {
  (from, to) = (floor.head(room, problem.pupil.desk), floor.head(room, other_desk(problem)))
  (first, last) = if (from.x, from.y) < (to.x, to.y) { (from, to) } else { (to, from) }
  Drawing { badge: along(first, last, distance(from, to) / 2.0, aside), line: :curve(to) }
}

fn distance(a: Point, b: Point) -> F64 { F64(a.x - b.x).hypot(F64(a.y - b.y)) }

// The point that's `ahead` of `from` on the way to `to`, and then `aside` to the right.
fn along(from: Point, to: Point, ahead: F64, aside: F64) -> Point {
  (x, y) = (F64(to.x - from.x) / distance(from, to), F64(to.y - from.y) / distance(from, to))
  Point { x: from.x + whole(x * ahead - y * aside), y: from.y + whole(y * ahead + x * aside) }
}

fn whole(length: F64) -> Int {
  length.round().to_int() else panic("no two heads are in one place")
}

pub view ProblemLine(chart: Chart, problem: Problem, ...g) {
  room = chart.room
  Drawing { badge, line, to_board_from } = drawing_for(room, problem)
  (from, board) = (floor.head(room, problem.pupil.desk), floor.board(room))

  <g class="line" data-need={problem.need} ...>
    match line {
      some(:straight(to)) => {
        <path d="M{from.x} {from.y} L{to.x} {to.y}"/>
        <circle cx={to.x} cy={to.y} r="5"/>
      }
      some(:curve(to)) => {
        // With this control point, the middle of the curve is at the badge.
        (x, y) = (2 * badge.x - (from.x + to.x) / 2, 2 * badge.y - (from.y + to.y) / 2)
        <path d="M{from.x} {from.y} Q{x} {y} {to.x} {to.y}"/>
        <circle cx={to.x} cy={to.y} r="5"/>
      }
      some(:to_each_helper) => for helper in chart.helpers_of(problem.pupil) {
        to = floor.head(room, helper.desk)
        <path class="to-helper" d="M{from.x} {from.y} L{to.x} {to.y}"/>
        <circle cx={to.x} cy={to.y} r="5"/>
      }
      none => {}
    }
    if to_board_from is some(start) {
      <path class="to-board" d="M{start.x} {start.y} L{board.x} {board.y + board_depth}"/>
    }
    <circle cx={from.x} cy={from.y} r="5"/>
  </g>
}

pub view ProblemBadge(room: Room, problem: Problem, ...Spot) {
  <Spot
    class="need-badge"
    data-need={problem.need}
    frame={Frame(room)}
    at={drawing_for(room, problem).badge}
    size={badge_size}
    ...
  >
    <Icon name={icon_for(problem.need)}/>
  </Spot>
}
