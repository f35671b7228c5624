// The teacher's classes, which are saved in the browser. Every change goes through here, so that
// each can be undone.
import storage
import extra/undo
import ./rules/room { Desk }
import ./rules/sample { sample_class }
import ./rules/school { Class, School }

live saved = storage.slot(
  "seat-shuffle",
  School { classes: [sample_class()] },
  area: :unsent,
  on.outside_change: forget_steps(),
)

var steps = undo.History<School>.new(max_steps: 200)

// The first of the two desks in a swap.
pub var picked: Desk? = none

// The id of the pupil whose notes are open.
pub var noting: Int? = none

pub live class = @saved.value.open_class()
pub live chart = @class.chart
pub live can_undo = @steps.can_undo()
pub live can_redo = @steps.can_redo()

pub fn pick(desk: Desk?) { @picked = desk }

pub fn open_notes(id: Int?) { @noting = id }

// After any change, a desk or an id might stand for someone else.
fn let_go() { (@picked, @noting) = (none, none) }

pub fn change_school<E>(make_change: pure fn(edit School) fails E) fails E {
  before = @saved.change(school => {
    unchanged = copy school
    make_change(edit school)
    unchanged
  })

  if before != @saved.value { @steps.record(before) }
  let_go()
}

pub fn change<E>(make_change: pure fn(edit Class) fails E) fails E {
  change_school(school => make_change(edit school.open_class()))
}

pub fn step_back() {
  var school = copy @saved.value
  if @steps.undo(edit school) { @saved.set(school) }
  let_go()
}

pub fn step_forward() {
  var school = copy @saved.value
  if @steps.redo(edit school) { @saved.set(school) }
  let_go()
}

// After another tab has saved, Undo would erase its work.
fn forget_steps() {
  @steps.clear()
  let_go()
}
