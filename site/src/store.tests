import test_tabs { BrowserTab, open_tab, role }
import ./driver {
  choose, desk_of, open_notes, open_school, save_elsewhere, saved_school, seated, switch_class,
  use_class_menu,
}
import ./rules/fixtures { as_earlier, chart_of, otters, reseated, wrens }
import ./rules/history
import ./rules/pupil { Notes }

with test_tabs

// The Otters are open. They're pinned, so that a shuffle moves nobody.
fn two_classes() -> School {
  School { classes: [wrens(), otters(front_row: "Ann:pinned Bo:pinned Cy:pinned - - -")], open: 1 }
}

test "half-typed notes outlast another tab's change" {
  (tab, other) = (open_school(two_classes()), open_tab("/"))
  open_notes(tab, "Ann")
  tab.type("Private remark", "Has asthma.")
  for control in [desk_of("Bo"), "Unpin"] { other.click(control) }
  expect tab.value("Private remark") == "Has asthma."
}

test "the next chart is started for this tab's class, though another tab opens its own" {
  (tab, other) = (open_school(two_classes()), open_tab("/"))
  tab.click("Start the next chart")
  switch_class(other, "Otters", "Wrens")
  tab.click("Remember and shuffle")
  expect saved_school(tab).classes.map(class => class.earlier.size) == [0, 1]
  expect other.is_visible("Class: Wrens")
}

type Errand = note_ann | rename_class | file_chart

// Fills in a form for the Otters, and returns the button that would send it.
fn begin(tab: BrowserTab, errand: Errand) -> Text {
  match errand {
    :note_ann => {
      open_notes(tab, "Ann")
      choose(tab, "Keep apart from", "Cy")
      tab.type("Private remark", "Has asthma.")
      "Save"
    }
    :rename_class => {
      use_class_menu(tab, "Otters", "Rename this class…")
      tab.type("Class name", "Owls")
      "Rename"
    }
    :file_chart => {
      tab.click("Start the next chart")
      tab.type("Remember the present chart as", "Autumn")
      "Remember and shuffle"
    }
  }
}

type Elsewhere =
  | open_wrens
  | delete_wrens
  | add_class
  | rename_otters
  | note_ann
  | remove_cy
  | several

fn changed(elsewhere: Elsewhere) -> School {
  var edited = two_classes().open_class()
  match elsewhere {
    :rename_otters => edited.name = "Seals"
    :note_ann | :several =>
      edited.chart.describe(1, "Anna", Notes { is_chatty: true, keep_from: [2] })
    :remove_cy => edited.chart.remove(3)
    :open_wrens | :delete_wrens | :add_class => {}
  }

  match elsewhere {
    :open_wrens => School { classes: [wrens(), edited] }
    :delete_wrens => School { classes: [edited] }
    :add_class | :several => School { classes: [wrens(), edited, Class("Larks")], open: 2 }
    else => School { classes: [wrens(), edited], open: 1 }
  }
}

test "a form does what it would have done if it had been opened after another tab's change" {
  set_time_limit(240s)
  (errand, elsewhere) = (each(Errand.all), each(Elsewhere.all))
  tab = open_school(two_classes())
  button = begin(tab, errand)
  save_elsewhere(tab, changed(elsewhere), is_heard: each(true, false))
  tab.click(button)

  found = saved_school(tab)
  var expected = School { ..changed(elsewhere), open: Int(elsewhere != :delete_wrens) }
  edit edited = expected.open_class()
  match errand {
    :note_ann => {
      ann = copy edited.chart.pupils[0]
      var notes = Notes { ..ann.notes, remark: "Has asthma." }
      if elsewhere != :remove_cy { notes.keep_from.push(3) }
      edited.chart.describe(1, ann.name, notes)
    }
    :rename_class => edited.name = "Owls"
    :file_chart => {
      today = found.open_class().earlier[0].ended
      edited.earlier.push(history.remember(edited.chart, "Autumn", today))
    }
  }

  expect found == expected
}

test "a form for a class that another tab has deleted changes no other class" {
  tab = open_school(two_classes())
  button = begin(tab, each(Errand.all))
  (remaining, is_heard) = (School { classes: two_classes().classes[..1] }, each(true, false))
  save_elsewhere(tab, remaining, is_heard: is_heard)
  if not is_heard { tab.click(button) }
  expect saved_school(tab) == remaining and not tab.is_visible(role(:dialog))
  expect tab.is_visible("Class: Wrens")
}

test "a change that's only noticed while saving isn't erased by Undo" {
  tab = open_school(two_classes())
  for control in [desk_of("Ann"), "Unpin"] { tab.click(control) }
  save_elsewhere(tab, changed(:add_class), is_heard: false)
  for control in [desk_of("Bo"), "Unpin"] { tab.click(control) }
  for _ in 0..2 { tab.press("ctrl+z") }
  expect saved_school(tab).classes.size == 3
}

test "work goes on while the storage is full, and is saved once there's room" {
  tab = open_school(two_classes())
  tab.set_storage_full(true)
  tab.click(begin(tab, :rename_class))
  for control in [desk_of("Ann"), "Unpin"] { tab.click(control) }
  expect tab.has_text(role(:alert), "Your changes couldn't be saved on this device.")
  tab.set_storage_full(false)
  for control in [desk_of("Bo"), "Unpin"] { tab.click(control) }
  expect saved_school(tab).open_class()
    == Class { ..otters(front_row: "Ann Bo Cy:pinned - - -"), name: "Owls" }
}

// Opens History for the Otters, whose Chart 2 has them as "Cy Ann Bo". Another tab then makes a
// change that this one hasn't heard of, and Chart 2 is asked for. It returns what that tab saved.
fn bring_back_after(make_change: fn(edit School)) -> (BrowserTab, School) {
  present = chart_of(:rows, ["Ann Bo Cy -"])
  earlier = as_earlier(["BAC", "CAB", "CBA"].map(order => reseated(present, order)))
  original = Class { name: "Otters", chart: present, earlier }
  var theirs = School { classes: [original, Class { ..original, name: "Otters (restored)" }] }
  tab = open_school(theirs)
  tab.click("History")
  make_change(edit theirs)
  save_elsewhere(tab, theirs, is_heard: false)
  tab.click("Bring back Chart 2")
  (tab, theirs)
}

test "the chart that was clicked comes back, for the class as another tab has just left it" {
  (tab, _) = bring_back_after(edited => {
    _ = edited.classes[0].earlier.remove(0)
    _ = edited.classes[0].chart.add("Di")
  })

  expect seated(tab) == "Cy Ann Bo Di" and tab.is_visible("Chart 2 is back. Di wasn’t in it.")
  tab.click("Undo")
  expect seated(tab) == "Ann Bo Cy Di" and tab.is_disabled("Undo")
}

test "a chart isn't brought back past a pin that another tab has just set" {
  (tab, theirs) = bring_back_after(edited => edited.classes[0].chart.set_pinned(2, true))
  expect tab.is_visible("Chart 2 would move Bo, who is pinned. Unpin them first.")
  expect saved_school(tab) == theirs
}

test "nothing comes back if another tab has just forgotten the chart, or deleted its class" {
  is_deleted = each(true, false)
  (tab, theirs) = bring_back_after(edited => {
    if is_deleted { edited.remove(0) } else { _ = edited.classes[0].earlier.remove(1) }
  })

  expect saved_school(tab) == theirs and tab.is_visible("Bring back Chart 1")
  expect not tab.is_visible("Chart 2 is back.")
}
