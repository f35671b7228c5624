// Carries on with one tab's work after another tab has saved.
import ./chart { Chart, helpers_are_welcome }
import ./pupil { Notes, Pupil }
import ./school { Class, School, is_removed }

// Where the class that's open in `seen` is now, however it has changed, or none if it's gone.
// Classes have no ids, but they keep their order, and no one change alters both a name and a chart.
//
// This is for carrying on with work. `find_unchanged` would lose the class at the other tab's
// slightest change to it, and an open form with it.
pub fn find_open_class(seen: School, newest: School) -> Size? {
  claim if result is some(position) { position < newest.classes.size }

  class = seen.open_class()
  if newest.classes.size == seen.classes.size {
    in_its_place = newest.classes[seen.open]
    if in_its_place.name == class.name or in_its_place.chart == class.chart { return seen.open }
  }

  if newest.classes.find(class) is some(position) { return position }
  if seen.classes.count(other => other.name == class.name) > 1 { return none }
  newest.classes.find_where(other => other.name == class.name)
}

// Where the class that's open in `seen` is now, but only if it's just as it was. Only its place
// tells it from an exact copy, so if it may be the one that went, it's not found.
//
// This is for deleting. `find_open_class` would settle for a class with changes that the teacher
// hasn't seen, or for an exact copy of one that has gone.
fn find_unchanged(seen: School, newest: [Class]) -> Size? {
  class = seen.open_class()
  if newest.size >= seen.classes.size and newest[seen.open] == class { return seen.open }
  if newest == without(seen.classes, seen.open) { return none }
  for gone in 0..seen.classes.size {
    if newest == without(seen.classes, gone) { return seen.open - Int(gone < seen.open) }
  }

  if newest.count(it => it == class) < seen.classes.count(it => it == class) { return none }
  newest.find(class)
}

fn without(classes: [Class], position: Size) -> List<Class> {
  classes[..position] + classes[position + 1..]
}

pub type ChangedElsewhere {}

// Deletes the class that was open in `seen`, unless it's been changed or deleted since.
pub fn delete_seen(edit school: School, seen: School) {
  spec doomed = seen.open_class()
  claim if fails {
    identical(school, old school)
  } else {
    any i, class in old school.classes {
      class == doomed and is_removed(i, old school.classes, school.classes)
    }
  }

  // No change to another class stops it, unless that's an exact copy.
  claim if old school.classes.count_of(doomed) >= seen.classes.count_of(doomed) { succeeds }

  // An exact copy is never taken in place of a class that has been changed or deleted.
  spec before = seen.classes[..seen.open]
  spec after = seen.classes[seen.open + 1..]
  claim if old school.classes == before + after { fails }
  claim every changed: Class {
    if changed != doomed and old school.classes == before + [changed] + after { fails }
  }

  school.remove(find_unchanged(seen, school.classes) else fail ChangedElsewhere {})
}

// Saves a note that's set in the class list, whose row may be out of date.
pub fn save_notes(edit chart: Chart, shown: Pupil, notes: Notes) {
  claim if helpers_are_welcome(old chart) { helpers_are_welcome(chart) }

  newest = copy (chart.pupil(shown.id) else return)
  merged = merge_notes(chart, shown.notes, notes, newest.notes)
  chart.describe(shown.id, newest.name, merged)
}

// The saved list has everyone in the class who was added to the form's.
pub spec fn has_picks(chart: Chart, opened: [Int], picked: [Int], saved: [Int]) -> Bool {
  every pupil in chart.pupils {
    if picked.has(pupil.id) and not opened.has(pupil.id) { saved.has(pupil.id) }
  }
}

// Each note is as it `was` when it was shown, as this tab has left it, and as it's saved `now`.
pub fn merge_notes(chart: Chart, was: Notes, notes: Notes, now: Notes) -> Notes {
  claim has_picks(chart, was.keep_from, notes.keep_from, result.keep_from)
  claim has_picks(chart, was.helpers, notes.helpers, result.helpers)

  Notes {
    height: merge(was.height, notes.height, now.height),
    is_left_handed: merge(was.is_left_handed, notes.is_left_handed, now.is_left_handed),
    better_ear: merge(was.better_ear, notes.better_ear, now.better_ear),
    needs_front: merge(was.needs_front, notes.needs_front, now.needs_front),
    is_chatty: merge(was.is_chatty, notes.is_chatty, now.is_chatty),
    keep_from: in_class(chart, merge_each(was.keep_from, notes.keep_from, now.keep_from)),
    helpers: in_class(chart, merge_each(was.helpers, notes.helpers, now.helpers)),
    suitable_desks: merge_each(was.suitable_desks, notes.suitable_desks, now.suitable_desks),
    is_protected: merge(was.is_protected, notes.is_protected, now.is_protected),
    remark: merge(was.remark, notes.remark, now.remark),
  }
}

// Whatever this tab didn't change stays as the other left it.
pub fn merge<T: Equal + Copy + Owned>(opened: T, typed: T, newest: T) -> T {
  if typed == opened { newest } else { typed }
}

fn merge_each<T: Equal + Copy + Owned>(opened: [T], typed: [T], newest: [T]) -> List<T> {
  candidates = newest + typed.filter(item => not newest.has(item))
  candidates.filter(item => merge(opened.has(item), typed.has(item), newest.has(item)))
}

fn in_class(chart: Chart, ids: [Int]) -> List<Int> { ids.filter(id => chart.pupil(id) is not none) }
