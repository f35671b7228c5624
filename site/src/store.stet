// The teacher's classes, which are saved in the browser. Every change goes through here, so that
// each can be undone.
import storage
import extra/undo
import ./rules/furnishing
import ./rules/merging { find_open_class }
import ./rules/reading { read_saved }
import ./rules/room { Desk, Room, Style }
import ./rules/sample { sample_class }
import ./rules/school { Class, School }

live saved = storage.slot(
  "seat-shuffle",
  School { classes: [sample_class()] },
  from_text: read_saved,
  area: :unsent,
  on.outside_change: follow_other_tab(),
)

var steps = undo.History<School>.new(max_steps: 200)

// The room from before a run of styles. It's none once anything else has changed.
var room_before_styles: Room? = none

// The first of the two desks in a swap.
pub var picked: Desk? = none

// A form about the open class, or one of its pupils.
pub type Form = notes(id: Int) | class_name | next_chart

pub var form: Form? = none

// It's what was last saved, except that each tab has its own class open.
pub var school = copy @saved.value

pub live class = @school.open_class()
pub live is_unreadable = @saved.is_unreadable
pub live chart = @class.chart
pub live can_undo = @steps.can_undo()
pub live can_redo = @steps.can_redo()

pub fn pick(desk: Desk?) { @picked = desk }

pub fn show_form(form: Form?) { @form = form }

// After any change, a desk or an id might stand for someone else.
fn let_go() { (@picked, @form) = (none, none) }

pub fn change_school<E>(make_change: pure fn(edit School) fails E) fails E {
  seen = copy @school
  before = @saved.change(edited => {
    edited.open = find_open_class(seen, edited) else edited.open
    unchanged = copy edited
    make_change(edit edited)
    unchanged
  })

  @school = @saved.value
  if before != @school {
    @steps.record(before)
    @room_before_styles = none
  }

  let_go()
}

// It changes nothing if another tab has just deleted the class.
pub fn change<E>(make_change: pure fn(edit Class) fails E) fails E {
  seen = copy @school
  change_school(edited => {
    if find_open_class(seen, edited) is not none { make_change(edit edited.open_class()) }
  })
}

// Takes in another tab's save that hasn't been heard of yet. It's false if that deleted the class.
pub fn catch_up() -> Bool {
  seen = copy @school
  @saved.read_again()
  find_open_class(seen, @school) is not none
}

pub fn try_style(style: Style) {
  // Another tab's save ends the run, even one that hasn't been heard of yet.
  if not catch_up() { return }

  first = copy (@room_before_styles else @chart.room)
  change(class => furnishing.alter(edit class.chart, :restyle(style, first)))
  @room_before_styles = first
}

pub fn step_back() {
  if @steps.undo(edit @school) { save_step() }
  let_go()
}

pub fn step_forward() {
  if @steps.redo(edit @school) { save_step() }
  let_go()
}

fn save_step() {
  @saved.set(@school)
  @room_before_styles = none
}

// A form stays open for as long as its class, or its pupil, is there.
fn follow_other_tab() {
  open = find_open_class(@school, @saved.value)
  @school = School { ..@saved.value, open: open else @saved.value.open }
  if open is none or (@form is some(:notes(id)) and @chart.pupil(id) is none) { @form = none }
  (@picked, @room_before_styles) = (none, none)
  @steps.clear()  // Undo would erase the other tab's work.
}
