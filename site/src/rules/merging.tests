import ./helpers { chart_of }
import ./school { Class }

fn with_notes(notes: Notes) -> Chart {
  var chart = chart_of(:rows, ["Ann Bo Cy"])
  chart.describe(1, "Ann", Notes {
    ..notes,
    keep_from: if notes.keep_from.is_empty() { [] } else { [2] },
    helpers: if notes.helpers.is_empty() { [] } else { [3] },
  })

  chart
}

test "a change to any note is kept, whichever tab made it" (first: Notes, second: Notes) {
  (before, after) = (with_notes(first), with_notes(second))
  for (typed, newest) in [(after, before), (before, after)] {
    var chart = copy newest
    save_form(edit chart, before.pupils[0], "Ann", typed.pupils[0].notes)
    expect chart == after
  }
}

test "a deleted class isn't mistaken for another with its name" {
  (first, second) = (Class("Otters"), Class { name: "Otters", chart: with_notes(Notes {}) })
  newest = School { classes: [second] }
  expect find_open_class(School { classes: [first, second] }, newest) is none
  expect find_open_class(School { classes: [first, second], open: 1 }, newest) == 0
}
