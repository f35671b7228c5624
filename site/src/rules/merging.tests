import ./fixtures { chart_of, desk_at }
import ./notes_form { Unpicked, save_form }
import ./room { Desk }
import ./school { Class }

fn with_notes(notes: Notes) -> Chart {
  var chart = chart_of(:rows, ["Ann Bo Cy"])
  chart.describe(1, "Ann", Notes {
    ..notes,
    keep_from: if notes.keep_from.is_empty() { [] } else { [2] },
    helpers: if notes.helpers.is_empty() { [] } else { [3] },
  })

  chart
}

// Only which desks are marked matters, and not in what order or how often.
fn with_marks_as_set(chart: Chart) -> (Chart, Set<Desk>) {
  var unmarked = chart
  notes = chart.pupils[0].notes
  unmarked.describe(1, chart.pupils[0].name, Notes { ..notes, suitable_desks: [] })
  (unmarked, Set.of(notes.suitable_desks))
}

test "a change to any note is kept, whichever tab made it" (first: Notes, second: Notes) {
  (before, after) = (with_notes(first), with_notes(second))
  for (typed, newest) in [(after, before), (before, after)] {
    var chart = copy newest
    save_form(edit chart, before.pupils[0], "Ann", typed.pupils[0].notes, Unpicked {})
    expect with_marks_as_set(chart) == with_marks_as_set(after)
  }
}

test "two tabs can each mark and unmark desks for one pupil" {
  (a, b, c, d) = (desk_at(0, 0), desk_at(0, 1), desk_at(0, 2), desk_at(5, 5))
  opened = copy with_notes(Notes { suitable_desks: [a, a, b] }).pupils[0]
  var chart = with_notes(Notes { suitable_desks: [a, a, d] })
  save_form(edit chart, opened, "Ann", Notes { suitable_desks: [b, c] }, Unpicked {})
  expect chart.pupils[0].notes.suitable_desks == [d, c]
}

test "a form doesn't bring back a helper who left while it was open" {
  var chart = chart_of(:rows, ["Ann Bo Cy"])
  opened = copy chart.pupils[0]
  chart.remove(2)
  save_form(edit chart, opened, "Ann", Notes { helpers: [2, 3] }, Unpicked {})
  expect chart.pupils[0].notes.helpers == [3]
}

test "a deleted class isn't mistaken for another with its name" {
  (first, second) = (Class("Otters"), Class { name: "Otters", chart: with_notes(Notes {}) })
  newest = School { classes: [second] }
  expect find_open_class(School { classes: [first, second] }, newest) is none
  expect find_open_class(School { classes: [first, second], open: 1 }, newest) == 0
}
