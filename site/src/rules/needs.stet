// Finds the needs that a chart breaks.
import ./chart { Chart }
import ./floor { Side }
import ./pupil { Notes, Pupil }
import ./room { Contact, Desk, Room }

pub type Need = front | hearing | sight | elbows | quiet | distance

// One broken need. `other` is whoever else is involved.
pub data Problem { need: Need, pupil: Pupil, other: Pupil? = none }

pub fn Problem.involves(self, desk: Desk) -> Bool { @pupil.desk == desk or @other?.desk == desk }

// What a desk is like for whoever sits there.
pub data Outlook { is_at_front: Bool, teacher_side: Side? }

pub fn outlook(room: Room, desk: Desk) -> Outlook {
  Outlook { is_at_front: room.tier(desk) == 0, teacher_side: floor.teacher_side(room, desk) }
}

// How another desk stands to a pupil's. `rows_ahead` is none unless it's in their sight line.
pub data Relation { contact: Contact?, rows_ahead: Int? }

// Nobody blocks a view from further ahead than this.
const max_blocking_rows = 2

pub fn relation(room: Room, desk: Desk, other: Desk) -> Relation {
  rows_ahead = desk.row - other.row
  is_in_way = rows_ahead <= max_blocking_rows and floor.is_in_sight_line(room, desk, other)
  Relation {
    contact: room.contact(desk, other),
    rows_ahead: if is_in_way { rows_ahead } else { none },
  }
}

pub fn Need.is_broken_at(self, notes: Notes, desk: Outlook) -> Bool {
  match self {
    :front => notes.needs_front and not desk.is_at_front
    :hearing => notes.better_ear is some(ear) and desk.teacher_side is some(side) and ear != side
    :sight | :elbows | :quiet | :distance => false
  }
}

// A need that two pupils share is put down to the one with the lower id, so that it counts once.
pub fn Need.is_broken_by(self, pupil: Pupil, other: Pupil, between: Relation) -> Bool {
  are_neighbors = between.contact is not none
  match self {
    // Each step up in height blocks the view for one more row.
    :sight =>
      between.rows_ahead is some(rows) and rows <= other.notes.height.rank - pupil.notes.height.rank
    :elbows => pupil.notes.is_left_handed
      and not other.notes.is_left_handed
      and between.contact is some(:left_elbow)
    :quiet =>
      are_neighbors and pupil.id < other.id and pupil.notes.is_chatty and other.notes.is_chatty
    :distance => are_neighbors and pupil.id < other.id and are_kept_apart(pupil, other)
    :front | :hearing => false
  }
}

fn are_kept_apart(a: Pupil, b: Pupil) -> Bool {
  a.notes.keep_from.has(b.id) or b.notes.keep_from.has(a.id)
}

fn problems_between(room: Room, pupil: Pupil, other: Pupil) -> List<Problem> {
  // Nobody is accused of bothering a pupil who isn't their neighbor, or of blocking a view from
  // behind or from below.
  claim every problem in result {
    if problem.need == :sight {
      other.desk.row < pupil.desk.row and other.notes.height.rank > pupil.notes.height.rank
    } else {
      room.are_neighbors(pupil.desk, other.desk)
    }
  }

  between = relation(room, pupil.desk, other.desk)
  broken = Need.all.filter(need => need.is_broken_by(pupil, other, between))
  broken.map(need => Problem { need, pupil, other })
}

fn problems_at_desk(room: Room, pupil: Pupil) -> List<Problem> {
  desk = outlook(room, pupil.desk)
  Need.all.filter(need => need.is_broken_at(pupil.notes, desk)).map(need => Problem { need, pupil })
}

pub fn problems(chart: Chart) -> List<Problem> {
  var found = List<Problem>()
  for pupil in chart.pupils {
    found.append(problems_at_desk(chart.room, pupil))
    for other in chart.pupils { found.append(problems_between(chart.room, pupil, other)) }
  }

  found.sort_by(problem => Int(problem.need))
  found
}
