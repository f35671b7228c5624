// Adding and naming pupils. No two may have the same name, or a printed chart couldn't tell them
// where to sit.
import unicode
import ./chart { Chart }
import ./furnishing
import ./pupil { Notes }

pub type Mistake = no_name | name_taken(Text) | room_full

pub fn tidy(name: Str) -> Text { unicode.trim(name).words().list().join(" ") }

pub fn names_in(text: Str) -> List<Text> {
  text.lines().map(line => tidy(line)).filter(name => not name.is_empty())
}

// Adds all of the pupils, with more desks if they need them, or else adds none.
pub fn enroll(edit chart: Chart, names: [Text]) {
  claim if fails { identical(chart, old chart) }

  if names.is_empty() { fail Mistake.no_name }
  var grown = chart
  for name in names {
    if has_namesake(grown, name) { fail Mistake.name_taken(name) }
    seat(edit grown, name) catch _ { fail Mistake.room_full }
  }

  chart = grown
}

fn seat(edit chart: Chart, name: Str) {
  if is_full(chart) { furnishing.alter(edit chart, :deepen(1)) }
  if is_full(chart) { furnishing.alter(edit chart, :widen(1)) }
  _ = chart.add(name)
}

fn is_full(chart: Chart) -> Bool { chart.pupils.size == chart.room.desks().size }

pub fn revise(edit chart: Chart, id: Int, typed_name: Str, notes: Notes) {
  name = tidy(typed_name)
  if name.is_empty() { fail Mistake.no_name }
  if has_namesake(chart, name, except: id) { fail Mistake.name_taken(name) }
  chart.describe(id, name, notes)
}

fn has_namesake(chart: Chart, name: Str, except: Int? = none) -> Bool {
  wanted = unicode.name_key(name)
  chart.pupils.any(pupil => except != pupil.id and unicode.name_key(pupil.name) == wanted)
}
