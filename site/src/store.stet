// The teacher's classes, which are saved in the browser. Every change goes through here, so that
// each can be undone.
import storage
import extra/undo
import ./rules/room { Desk }
import ./rules/sample { sample_class }
import ./rules/salvage { read_saved }
import ./rules/school { Class, School }

live saved = storage.slot(
  "seat-shuffle",
  School { classes: [sample_class()] },
  from_text: read_saved,
  area: :unsent,
  on.outside_change: forget_steps(),
)

var steps = undo.History<School>.new(max_steps: 200)

// The first of the two desks in a swap.
pub var picked: Desk? = none

// The id of the pupil whose notes are open.
pub var noting: Int? = none

pub live school = @saved.value
pub live class = @school.open_class()
pub live is_unreadable = @saved.is_unreadable
pub live chart = @class.chart
pub live can_undo = @steps.can_undo()
pub live can_redo = @steps.can_redo()

pub fn pick(desk: Desk?) { @picked = desk }

pub fn open_notes(id: Int?) { @noting = id }

// After any change, a desk or an id might stand for someone else.
fn let_go() { (@picked, @noting) = (none, none) }

pub fn change_school<E>(make_change: pure fn(edit School) fails E) fails E {
  before = @saved.change(edited => {
    unchanged = copy edited
    make_change(edit edited)
    unchanged
  })

  if before != @school { @steps.record(before) }
  let_go()
}

pub fn change<E>(make_change: pure fn(edit Class) fails E) fails E {
  change_school(edited => make_change(edit edited.open_class()))
}

pub fn step_back() {
  var edited = copy @school
  if @steps.undo(edit edited) { @saved.set(edited) }
  let_go()
}

pub fn step_forward() {
  var edited = copy @school
  if @steps.redo(edit edited) { @saved.set(edited) }
  let_go()
}

// After another tab has saved, Undo would erase its work.
fn forget_steps() {
  @steps.clear()
  let_go()
}
