// Reads a teacher's classes from text, by two sets of rules.
//
// What the browser has saved may be her only copy, and the page wrote it. So `read_saved` keeps all
// that it can, and takes the names and notes on trust.
//
// A backup may have been edited, and refusing it loses nothing. So `read_backup` checks everything,
// mends the notes that disagree, and refuses the whole file for any other fault.
import json { Json }
import time
import unicode
import ./chart { Chart, helpers_are_welcome, keeps_roll }
import ./history { Seat }
import ./pupil { Notes, Pupil }
import ./room { Room }
import ./school { Class, School }

data UncheckedChart { title: Text, ended: time.Date, room: Room, seats: List<Seat> }
data UncheckedClass { name: Text, chart: Chart, earlier: List<UncheckedChart> }
data UncheckedSchool { classes: List<UncheckedClass>, open: Size } where open < classes.size
UncheckedSchool is Json

// The page's first version could save a wrong seat in an earlier chart. Only that seat is lost.
pub fn read_saved(text: Str) -> School? {
  if json.try_decode<School>(text) is some(intact) { return intact }

  unchecked = try json.try_decode<UncheckedSchool>(text)
  School { classes: unchecked.classes.map(class => salvaged(class)), open: unchecked.open }
}

fn salvaged(class: UncheckedClass) -> Class {
  earlier = class.earlier.map(it => history.salvaged(it.title, it.ended, it.room, it.seats))
  Class { name: class.name, chart: class.chart, earlier }
}

// Adding pupils never gets a class this far, or from here to the end of the Ints.
const unreachable_id = 1 << 62

// Reading a chart checks its seats. A file that was edited by hand could break these rules too.
pub spec fn is_sound(class: Class) -> Bool {
  class.chart.pupils.all_distinct(pupil => unicode.name_key(pupil.name))
    and avoidance_is_mutual(class.chart)
    and helpers_are_welcome(class.chart)
    and helpers_are_classmates(class.chart)
    and not class.chart.has_used(unreachable_id)
    and every earlier in class.earlier {
      every seat in earlier.seats { class.chart.has_used(seat.pupil_id) }
    }
}

pub fn read_backup(text: Str) -> School? {
  claim if result is some(backup) {
    every class in backup.classes { is_sound(class) }
  }

  backup = try json.try_decode<School>(text)
  var classes = List<Class>()
  for class in backup.classes { classes.push(try mended_or_refused(class)) }

  School { classes, open: backup.open }
}

fn mended_or_refused(class: Class) -> Class? {
  claim if result is some(sound) { is_sound(sound) }

  var chart = class.chart
  make_avoidance_mutual(edit chart)
  drop_unfit_helpers(edit chart)
  if chart.has_used(unreachable_id) { return none }

  // Names that only look the same are let through, since the page has written such backups.
  names = chart.pupils.map(pupil => unicode.name_key(pupil.name))
  for i, name in names {
    if names[..i].has(name) { return none }
  }

  // A newcomer could be given such an id, and with it someone else's partners.
  if class.earlier.any(it => it.seats.any(seat => not chart.has_used(seat.pupil_id))) {
    return none
  }

  Class { ..class, chart }
}

// Whoever a pupil is kept from is in the class, and is kept from them too.
spec fn avoidance_is_mutual(chart: Chart) -> Bool {
  every pupil in chart.pupils {
    every id in pupil.notes.keep_from {
      any other in chart.pupils { other.id == id and other.notes.keep_from.has(pupil.id) }
    }
  }
}

// Two pupils are kept apart if either has the note. A note about nobody in the class is dropped.
fn make_avoidance_mutual(edit chart: Chart) {
  claim avoidance_is_mutual(chart)
  claim keeps_roll(old chart, chart) and chart.room == old chart.room

  mended = chart.pupils.map(it => Notes { ..it.notes, keep_from: avoided_by(it, chart.pupils) })
  chart.replace_notes(mended)
}

fn avoided_by(pupil: Pupil, classmates: [Pupil]) -> List<Int> {
  claim every id: Int {
    result.has(id) == any other in classmates {
      other.id == id and (pupil.notes.keep_from.has(id) or other.notes.keep_from.has(pupil.id))
    }
  }

  own = pupil.notes.keep_from.filter(id => classmates.any(other => other.id == id))
  theirs = classmates.filter(other => other.notes.keep_from.has(pupil.id) and not own.has(other.id))
  own + theirs.map(other => other.id)
}

spec fn helpers_are_classmates(chart: Chart) -> Bool {
  every pupil in chart.pupils {
    every id in pupil.notes.helpers {
      id != pupil.id and any other in chart.pupils { other.id == id }
    }
  }
}

// Drops each helper who isn't a classmate, or is kept apart from the pupil.
fn drop_unfit_helpers(edit chart: Chart) {
  claim helpers_are_welcome(chart) and helpers_are_classmates(chart)
  claim keeps_roll(old chart, chart) and chart.room == old chart.room
  claim every i, pupil in old chart.pupils {
    helpers = chart.pupils[i].notes.helpers
    chart.pupils[i] == Pupil { ..pupil, notes: Notes { ..pupil.notes, helpers } }
      and every id: Int {
        helpers.has(id) == (pupil.notes.helpers.has(id) and can_help(id, pupil, old chart.pupils))
      }
  }

  mended = chart.pupils.map(it => Notes { ..it.notes, helpers: fit_helpers(it, chart.pupils) })
  chart.replace_notes(mended)
}

spec fn can_help(id: Int, pupil: Pupil, classmates: [Pupil]) -> Bool {
  id != pupil.id
    and not pupil.notes.keep_from.has(id)
    and any other in classmates { other.id == id and not other.notes.keep_from.has(pupil.id) }
}

fn fit_helpers(pupil: Pupil, classmates: [Pupil]) -> List<Int> {
  claim every id: Int {
    result.has(id) == (pupil.notes.helpers.has(id) and can_help(id, pupil, classmates))
  }

  pupil.notes.helpers.filter(id => {
    id != pupil.id and classmates.any(other => other.id == id and not pupil.is_kept_from(other))
  })
}
