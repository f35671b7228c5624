// Finds the needs that a chart breaks.
import ./chart { Chart }
import ./floor { Side }
import ./pupil { Notes, Pupil }
import ./room { Contact, Desk, Room }

pub type Need = front | hearing | partner_side | sight | elbows | helper | desk | quiet | distance

// Such a need belongs to both of the pupils.
pub fn Need.is_shared(self) -> Bool { self is :quiet | :distance }

// One broken need. `other` is whoever else is involved, though a pupil's helpers are only in their
// notes.
pub data Problem { need: Need, pupil: Pupil, other: Pupil? = none }

pub fn Problem.involves(self, id: Int) -> Bool {
  @pupil.id == id or @other?.id == id or (@need == :helper and @pupil.notes.helpers.has(id))
}

// Being in someone's way isn't a need of one's own.
pub fn Problem.belongs_to(self, id: Int) -> Bool {
  @pupil.id == id or (@need.is_shared() and @other?.id == id)
}

pub fn Problem.is_protected(self) -> Bool {
  @pupil.notes.is_protected
    or (@need.is_shared() and @other is some(other) and other.notes.is_protected)
}

// What it means for a chart to have a problem, in the README's terms. The functions that look for
// problems are proved against this, so it mustn't call them.
pub spec fn has_problem(chart: Chart, problem: Problem) -> Bool {
  chart.pupils.has(problem.pupil) and match problem.other {
    none => is_badly_placed(chart, problem.need, problem.pupil)
    some(other) =>
      chart.pupils.has(other) and is_troubled(chart, problem.need, problem.pupil, other)
  }
}

pub spec fn is_badly_placed(chart: Chart, need: Need, pupil: Pupil) -> Bool {
  room = chart.room
  match need {
    :front => pupil.notes.needs_front
      and (is_behind_a_group(room, pupil.desk) or is_behind_two_rows(room, pupil.desk))
    :hearing => match pupil.notes.better_ear {
      some(:left) => floor.teacher_side(room, pupil.desk) is some(:right)
      some(:right) => floor.teacher_side(room, pupil.desk) is some(:left)
      none => false
    }
    :helper => not pupil.notes.helpers.is_empty() and every other in chart.pupils {
      not (pupil.notes.helpers.has(other.id) and room.are_partners(pupil.desk, other.desk))
    }
    :desk => pupil.notes.suitable_desks.size > 0
      and every desk in pupil.notes.suitable_desks { desk != pupil.desk }
    :partner_side | :sight | :elbows | :quiet | :distance => false
  }
}

pub spec fn is_behind_a_group(room: Room, desk: Desk) -> Bool {
  any other: Desk {
    room.has(other) and other.row / room.style.group_rows < desk.row / room.style.group_rows
  }
}

pub spec fn is_behind_two_rows(room: Room, desk: Desk) -> Bool {
  any first: Desk {
    any second: Desk {
      room.has(first) and room.has(second) and first.row < second.row < desk.row
    }
  }
}

// Trouble that two pupils share is put down to the one with the lower id.
pub spec fn is_troubled(chart: Chart, need: Need, pupil: Pupil, other: Pupil) -> Bool {
  room = chart.room
  (is_first, are_neighbors) = (pupil.id < other.id, room.are_neighbors(pupil.desk, other.desk))
  match need {
    :partner_side => room.style is :rows | :pairs
      and match (pupil.notes.better_ear, room.contact(pupil.desk, other.desk)) {
        (some(:left), some(:right_elbow)) => is_free(chart, pupil, :left_elbow)
        (some(:right), some(:left_elbow)) => is_free(chart, pupil, :right_elbow)
        else => false
      }
    :sight => floor.is_in_sight_line(room, pupil.desk, other.desk)
      and match (other.notes.height, pupil.notes.height) {
        (:tall, :short) => pupil.desk.row - other.desk.row is 0..=2
        (:tall, :average) | (:average, :short) => pupil.desk.row - other.desk.row is 0..=1
        else => false
      }
    :elbows => room.contact(pupil.desk, other.desk) == some(:left_elbow)
      and pupil.notes.is_left_handed
      and not other.notes.is_left_handed
    :quiet => is_first and are_neighbors and pupil.notes.is_chatty and other.notes.is_chatty
    :distance => is_first
      and (are_neighbors or are_corner_to_corner(room, pupil.desk, other.desk))
      and (pupil.notes.keep_from.has(other.id) or other.notes.keep_from.has(pupil.id))
    :front | :hearing | :helper | :desk => false
  }
}

pub spec fn is_free(chart: Chart, pupil: Pupil, elbow: Contact) -> Bool {
  every other in chart.pupils { chart.room.contact(pupil.desk, other.desk) != some(elbow) }
}

pub spec fn are_corner_to_corner(room: Room, a: Desk, b: Desk) -> Bool {
  room.style is :rows | :pairs and a.row - b.row is -1 | 1 and match b.column - a.column {
    1 => not room.has_aisle_after(a.column)
    -1 => not room.has_aisle_after(b.column)
    else => false
  }
}

// What a desk is like for whoever sits there.
pub data Outlook { place: Desk, is_at_front: Bool, teacher_side: Side? }

pub fn outlook(room: Room, desk: Desk) -> Outlook {
  claim result.is_at_front == not (is_behind_a_group(room, desk) or is_behind_two_rows(room, desk))

  Outlook {
    place: desk,
    is_at_front: room.is_at_front(desk),
    teacher_side: floor.teacher_side(room, desk),
  }
}

// How another desk stands to a pupil's. `ear` is none unless it's at their elbow in rows or pairs,
// and `rows_ahead` is none unless it's in their sight line.
pub data Relation { contact: Contact?, ear: Side?, is_diagonal: Bool, rows_ahead: Int? }

// Nobody blocks a view from further ahead than this.
const max_blocking_rows = 2

pub fn relation(room: Room, desk: Desk, other: Desk) -> Relation {
  rows_ahead = desk.row - other.row
  is_in_way = rows_ahead <= max_blocking_rows and floor.is_in_sight_line(room, desk, other)
  Relation {
    contact: room.contact(desk, other),
    ear: ear_toward(room, desk, other),
    is_diagonal: room.are_diagonal(desk, other),
    rows_ahead: if is_in_way { rows_ahead } else { none },
  }
}

// At a table, partners also sit opposite, so their sides don't matter.
fn ear_toward(room: Room, desk: Desk, other: Desk) -> Side? {
  if room.has_tables() { return none }
  match room.contact(desk, other) {
    some(:left_elbow) => :left
    some(:right_elbow) => :right
    else => none
  }
}

fn has_partner_at_better_ear(chart: Chart, pupil: Pupil) -> Bool {
  ear = pupil.notes.better_ear else return false
  chart.pupils.any(other => ear_toward(chart.room, pupil.desk, other.desk) == ear)
}

fn sits_with_helper(chart: Chart, pupil: Pupil) -> Bool {
  chart.pupils.any(other => {
    pupil.notes.helpers.has(other.id) and chart.room.are_partners(pupil.desk, other.desk)
  })
}

// `is_helped` says whether one of the pupil's helpers is their partner.
pub fn Need.is_broken_at(self, notes: Notes, desk: Outlook, is_helped: Bool) -> Bool {
  match self {
    :front => notes.needs_front and not desk.is_at_front
    :hearing => is_weaker_side(notes, desk.teacher_side)
    :helper => not notes.helpers.is_empty() and not is_helped
    :desk => not notes.suitable_desks.is_empty() and not notes.suitable_desks.has(desk.place)
    :partner_side | :sight | :elbows | :quiet | :distance => false
  }
}

// A need that two pupils share is put down to the one with the lower id, so that it counts once.
// `hears_partner` says whether `pupil` has a partner at their better ear.
pub fn Need.is_broken_by(
  self,
  pupil: Pupil,
  other: Pupil,
  between: Relation,
  hears_partner: Bool,
) -> Bool {
  are_neighbors = between.contact is not none
  match self {
    :partner_side => is_weaker_side(pupil.notes, between.ear) and not hears_partner
    // Each step up in height blocks the view for one more row.
    :sight => between.rows_ahead is some(rows)
      and max(rows, 1) <= other.notes.height.rank - pupil.notes.height.rank
    :elbows => pupil.notes.is_left_handed
      and not other.notes.is_left_handed
      and between.contact is some(:left_elbow)
    :quiet =>
      are_neighbors and pupil.id < other.id and pupil.notes.is_chatty and other.notes.is_chatty
    :distance =>
      (are_neighbors or between.is_diagonal) and pupil.id < other.id and pupil.is_kept_from(other)
    :front | :hearing | :helper | :desk => false
  }
}

pub fn is_weaker_side(notes: Notes, speaker: Side?) -> Bool {
  notes.better_ear is some(ear) and speaker is some(side) and ear != side
}

fn problems_between(chart: Chart, pupil: Pupil, other: Pupil) -> List<Problem> {
  claim every problem: Problem {
    result.count_of(problem) == Int(
      problem.pupil == pupil
        and problem.other == other
        and is_troubled(chart, problem.need, pupil, other)
    )
  }

  between = relation(chart.room, pupil.desk, other.desk)
  hears_partner = between.ear is not none and has_partner_at_better_ear(chart, pupil)
  broken = Need.all.filter(need => need.is_broken_by(pupil, other, between, hears_partner))
  broken.map(need => Problem { need, pupil, other })
}

fn problems_at_desk(chart: Chart, pupil: Pupil) -> List<Problem> {
  claim every problem: Problem {
    result.count_of(problem) == Int(
      problem.pupil == pupil
        and problem.other is none
        and is_badly_placed(chart, problem.need, pupil)
    )
  }

  (desk, is_helped) = (outlook(chart.room, pupil.desk), sits_with_helper(chart, pupil))
  broken = Need.all.filter(need => need.is_broken_at(pupil.notes, desk, is_helped))
  broken.map(need => Problem { need, pupil })
}

pub fn problems(chart: Chart) -> List<Problem> {
  // Every broken need is listed once, and nothing else is.
  claim every problem: Problem { result.count_of(problem) == Int(has_problem(chart, problem)) }
  claim every i in 1..result.size { result[i - 1].is_protected() or not result[i].is_protected() }

  var found = List<Problem>()
  for i, pupil in chart.pupils {
    invariant lists_those(chart, found, it => chart.pupils[..i].has(it.pupil))

    found.append(problems_at_desk(chart, pupil))
    for j, other in chart.pupils {
      invariant lists_those(chart, found, it => {
        is_tried = it.other is not some(tried) or chart.pupils[..j].has(tried)
        chart.pupils[..i].has(it.pupil) or (it.pupil == pupil and is_tried)
      })

      found.append(problems_between(chart, pupil, other))
    }
  }

  found.sort_by(problem => (not problem.is_protected(), Int(problem.need)))
  found
}

// Of the chart's problems, the list has those that have been looked for, once each.
spec fn lists_those(chart: Chart, found: [Problem], is_done: fn(Problem) -> Bool) -> Bool {
  every it: Problem {
    found.count_of(it) == Int(has_problem(chart, it) and is_done(it))
  }
}

// Two troublesome pupils never go without a line or get two, whichever of them has the note.
pub proof fn trouble_is_shown_once(chart: Chart, a: Pupil, b: Pupil, need: Need) {
  require chart.pupils.has(a) and chart.pupils.has(b)
  require chart.room.are_neighbors(a.desk, b.desk)
    or (need == :distance and are_corner_to_corner(chart.room, a.desk, b.desk))
  require (need == :quiet and a.notes.is_chatty and b.notes.is_chatty)
    or (need == :distance and a.notes.keep_from.has(b.id))

  spec from_a = Problem { need, pupil: a, other: b }
  spec from_b = Problem { need, pupil: b, other: a }
  claim problems(chart).count_of(from_a) + problems(chart).count_of(from_b) == 1
}

// A pupil is never told to move forward unless there's a desk further forward.
pub proof fn the_front_can_be_reached(chart: Chart, pupil: Pupil) {
  claim if problems(chart).has(Problem { need: :front, pupil }) {
    any desk: Desk { chart.room.has(desk) and desk.row < pupil.desk.row }
  }
}

// An aisle between two pupils keeps them apart, and keeps each from the other's weaker ear.
pub proof fn an_aisle_is_enough(chart: Chart, pupil: Pupil, other: Pupil, column: Int) {
  require chart.room.has_aisle_after(column)
  require (pupil.desk.column <= column) != (other.desk.column <= column)
  claim not problems(chart).has(Problem { need: :distance, pupil, other })
  claim not problems(chart).has(Problem { need: :partner_side, pupil, other })
}

// In rows and pairs, "Every need is met" is never said while a pupil can't hear their only partner.
pub proof fn an_only_partner_is_heard(chart: Chart, pupil: Pupil, partner: Pupil) {
  require chart.pupils.has(pupil) and chart.pupils.has(partner) and not chart.room.has_tables()
  require every other in chart.pupils {
    chart.room.are_partners(pupil.desk, other.desk) == (other == partner)
  }

  spec far_ear = if partner.desk.column < pupil.desk.column { Side.right } else { Side.left }
  claim problems(chart).has(Problem { need: :partner_side, pupil, other: partner })
    == (pupil.notes.better_ear == some(far_ear))
}
