// Saves the form with a pupil's notes, including any classmate whose name was typed and not picked.
import ./chart { Chart, helpers_are_welcome }
import ./merging { has_picks, merge, merge_notes }
import ./pupil { Notes, Pupil }
import ./roster { Mistake, differ, namesake, tidy }

// The text that's left in a form's two lists of classmates.
pub data Unpicked { keep_from: Text = "", helpers: Text = "" }

// Saves a form that began with `opened`. Only what was changed in it is written.
pub fn save_form(edit chart: Chart, opened: Pupil, name: Text, notes: Notes, unpicked: Unpicked) {
  claim if fails { identical(chart, old chart) }
  claim if helpers_are_welcome(old chart) { helpers_are_welcome(chart) }

  // No classmate who was picked or typed is dropped.
  claim if succeeds and chart.pupil(opened.id) is some(saved) {
    has_picks(old chart, opened.notes.keep_from, notes.keep_from, saved.notes.keep_from)
      and has_picks(old chart, opened.notes.helpers, notes.helpers, saved.notes.helpers)
  }

  claim if succeeds and chart.pupil(opened.id) is some(saved) {
    has_typed(old chart, opened.id, unpicked.keep_from, saved.notes.keep_from)
      and has_typed(old chart, opened.id, unpicked.helpers, saved.notes.helpers)
  }

  newest = copy (chart.pupil(opened.id) else return)
  var merged = merge_notes(chart, opened.notes, notes, newest.notes)
  add_typed(chart, opened.id, unpicked.keep_from, edit merged.keep_from)
  add_typed(chart, opened.id, unpicked.helpers, edit merged.helpers)
  roster.revise(edit chart, opened.id, merge(opened.name, name, newest.name), merged)
}

// The text is blank, or else the saved list has a classmate whose whole name it is.
pub spec fn has_typed(chart: Chart, id: Int, text: Str, saved: [Int]) -> Bool {
  tidy(text).is_empty() or any other in chart.pupils {
    other.id != id and not differ(other.name, text) and saved.has(other.id)
  }
}

fn add_typed(chart: Chart, id: Int, text: Str, edit ids: List<Int>) {
  claim every other in old ids { ids.has(other) }
  claim if succeeds { has_typed(chart, id, text, ids) }

  // Only text that's neither blank nor a classmate's whole name is refused.
  claim fails == not has_typed(chart, id, text, chart.pupils.map(pupil => pupil.id))

  if tidy(text).is_empty() { return }
  classmate = namesake(chart, text, except: id) else fail Mistake.nobody_called(tidy(text))
  if not ids.has(classmate.id) { ids.push(classmate.id) }
}
