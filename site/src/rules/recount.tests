// A plain count of a chart's broken needs, written from the README. It shares nothing with
// needs.stet or trial.stet, so that the tests don't judge those by their own answers.
import ./chart { Chart }
import ./floor
import ./pupil { Pupil }
import ./room { Room }

pub fn recount(chart: Chart) -> Int {
  var broken = 0
  for i, a in chart.pupils {
    broken += alone(chart.room, a).sum()
      + Int(strains_to_hear(chart, a))
      + Int(lacks_help(chart, a))
    for b in chart.pupils[..i] {
      broken += together(chart.room, a, b).sum()
      broken += suffered(chart.room, a, b).sum() + suffered(chart.room, b, a).sum()
    }
  }

  broken
}

pub fn count_unpartnered(chart: Chart) -> Int {
  chart.pupils.count(a => not chart.pupils.any(b => chart.room.are_partners(a.desk, b.desk)))
}

// How many of a pupil's own needs are broken, for each of the nine kinds.
fn own_needs(chart: Chart, pupil: Pupil) -> List<Int> {
  var counts = alone(chart.room, pupil)
  counts.extend([Int(strains_to_hear(chart, pupil)), Int(lacks_help(chart, pupil))])
  with_each = chart.pupils.map(
    other => suffered(chart.room, pupil, other) + together(chart.room, pupil, other)
  )
  for kind in 0..4 { counts.push(with_each.sum(found => found[kind])) }

  counts
}

pub fn sets_back_protected(before: Chart, after: Chart) -> Bool {
  for i, pupil in before.pupils {
    if not pupil.notes.is_protected { continue }
    had = own_needs(before, pupil)
    for kind, count in own_needs(after, after.pupils[i]) {
      if count > had[kind] { return true }
    }
  }

  false
}

pub fn count_protected(chart: Chart) -> Int {
  protected = chart.pupils.filter(pupil => pupil.notes.is_protected)
  var broken = 0
  for i, a in protected {
    counted_already = protected[..i].sum(b => together(chart.room, a, b).sum())
    broken += own_needs(chart, a).sum() - counted_already
  }

  broken
}

fn alone(room: Room, pupil: Pupil) -> List<Int> {
  group_start = pupil.desk.row - pupil.desk.row % room.style.group_rows
  is_too_far = pupil.notes.needs_front
    and (rows_before(room, group_start) > 0 or rows_before(room, pupil.desk.row) >= 2)
  can_hear = match floor.teacher_side(room, pupil.desk) {
    some(:left) => pupil.notes.better_ear != some(:right)
    some(:right) => pupil.notes.better_ear != some(:left)
    none => true
  }

  marks = pupil.notes.suitable_desks
  [Int(is_too_far), Int(not can_hear), Int(marks.size > 0 and marks.find(pupil.desk) is none)]
}

fn rows_before(room: Room, row: Int) -> Int {
  Set.of(room.desks().map(desk => desk.row).filter(other => other < row)).size
}

fn strains_to_hear(chart: Chart, pupil: Pupil) -> Bool {
  better_ear = pupil.notes.better_ear else return false
  partners = chart.pupils.filter(other => chart.room.are_partners(pupil.desk, other.desk))
  [only] = partners else return false
  not chart.room.has_tables() and (across(chart.room, pupil, only) > 0) == (better_ear == :left)
}

fn lacks_help(chart: Chart, pupil: Pupil) -> Bool {
  desks = pupil.notes.helpers.filter_map(id => chart.pupil(id)?.desk)
  desks.size > 0 and desks.count(desk => chart.room.are_partners(desk, pupil.desk)) == 0
}

fn together(room: Room, a: Pupil, b: Pupil) -> List<Int> {
  are_kept_apart = a.notes.keep_from.has(b.id) or b.notes.keep_from.has(a.id)
  if room.are_neighbors(a.desk, b.desk) {
    return [Int(a.notes.is_chatty and b.notes.is_chatty), Int(are_kept_apart)]
  }

  if not are_kept_apart or room.has_tables() { return [0, 0] }
  [0, Int((a.desk.row - b.desk.row).abs() == 1 and across(room, a, b).abs() == floor.desk_width)]
}

// How far to the right of a pupil's desk another's is on the plan, counting any aisle.
fn across(room: Room, pupil: Pupil, other: Pupil) -> Int {
  floor.center(room, other.desk).x - floor.center(room, pupil.desk).x
}

fn suffered(room: Room, pupil: Pupil, other: Pupil) -> List<Int> {
  reach = match (other.notes.height, pupil.notes.height) {
    (:tall, :short) => 2
    (:tall, :average) | (:average, :short) => 1
    else => 0
  }

  is_blocked = reach > 0
    and pupil.desk.row - other.desk.row <= reach
    and floor.is_in_sight_line(room, pupil.desk, other.desk)
  is_bumped = pupil.notes.is_left_handed
    and not other.notes.is_left_handed
    and room.contact(other.desk, pupil.desk) is some(:right_elbow)
  [Int(is_blocked), Int(is_bumped)]
}
