import test_tabs { BrowserTab, css, open_tab }
import ../driver {
  add_pupils, choose, create_class, desk_of, listed_classes, names_field, open_notes, open_school,
  open_with, save_elsewhere, saved_chart, saved_school, seated, start_otters, switch_class,
  use_class_menu,
}
import ../rules/fixtures { as_earlier, chart_of, desk_at, empty_row, otters, wrens }
import ../rules/pupil { Notes }
import ../rules/room { Desk }
import ../rules/school { School }

with test_tabs

test "a teacher starts her own class, and the sample is still there" {
  tab = open_tab("/")
  tab.click("Start your own class")
  tab.type("Class name", "Otters")
  tab.click("Create")
  tab.type(names_field, "Ann\nBo")
  tab.click("Add 2 pupils")
  tab.click("Seating")
  expect seated(tab).starts_with("Ann Bo - -")
  switch_class(tab, "Otters", "Sample class")
  expect seated(tab).starts_with("Amara Ben")
}

test "a class is renamed, and deleting the last one leaves an empty one" {
  tab = open_with(chart_of(:pairs, ["Ann Bo"]))
  use_class_menu(tab, "Class 4", "Rename this class…")
  tab.type("Class name", "Otters")
  tab.click("Rename")
  for answer in ["Cancel", "Delete"] {
    use_class_menu(tab, "Otters", "Delete this class…")
    tab.click(answer)
  }

  expect tab.is_visible("Class: My class") and tab.is_visible("No pupils yet")
  tab.click("Undo")
  expect seated(tab) == "Ann Bo"
}

test "a class can't have a name that doesn't show" {
  tab = open_tab("/")
  tab.click("Start your own class")
  tab.type("Class name", "\u{200e}")
  expect tab.is_disabled("Create")
}

test "only the open class is renamed, changed, printed and deleted" {
  (first, second) = (chart_of(:pairs, ["Ann Bo"]), chart_of(:pairs, ["Cy:left Di"]))
  closed = Class { name: "Otters", chart: first, earlier: as_earlier([first]) }
  opened = Class { name: "Wrens", chart: second, earlier: as_earlier([second, second]) }
  tab = open_school(School { classes: [closed, opened], open: 1 })
  use_class_menu(tab, "Wrens", "Rename this class…")
  tab.type("Class name", "Owls")
  tab.click("Rename")
  expect saved_school(tab).classes == [closed, Class { ..opened, name: "Owls" }]

  tab.click(desk_of("Cy"))
  tab.click(desk_of("Di"))
  tab.click("Print")
  expect tab.texts(css(".previews h2")) == ["Owls", "Owls"]
  expect tab.texts(css(".previews .name")) == ["Cy", "Di", "Cy", "Di"]

  use_class_menu(tab, "Owls", "Delete this class…")
  tab.click("Delete")
  expect saved_school(tab).classes == [closed]
}

test "a backup brings a class to another browser, once, and a damaged one is refused" {
  chart = chart_of(:pairs, ["Ann Bo:left"])
  tab = open_with(chart, [chart])
  use_class_menu(tab, "Class 4", "Back up or restore…")
  tab.click("Download a backup")
  backup = tab.downloads()[0].text()
  sharing_a_desk = backup.replace(`"column":1`, `"column":0`)
  sharing_a_name = backup.replace(`"Bo"`, `"Ann"`)

  home = open_tab("/", browser: "home")
  use_class_menu(home, "Sample class", "Back up or restore…")
  for (text, outcome) in [
    (sharing_a_desk, "That file isn’t a Seat Shuffle backup, so nothing was changed."),
    (sharing_a_name, "That file isn’t a Seat Shuffle backup, so nothing was changed."),
    (backup, "Added 1 class."),
    (backup, "Everything in that backup is here already."),
  ] {
    home.add_file("backup.json", "application/json", text.bytes)
    home.type(css("input[type=file]"), "backup.json")
    expect home.is_visible(outcome)
  }

  home.click("Close")
  expect seated(home) == "Ann Bo" and home.is_visible("1 broken need")
  expect home.is_visible("Ann and Bo sat together in 1 earlier chart.")
}

test "a support plan is undone, saved and backed up like any other note" {
  var chart = chart_of(:pairs, ["Ann -", "- Bo"])
  tab = open_with(chart)
  open_notes(tab, "Ann")
  choose(tab, "Sit with one of", "Bo")
  for control in ["row 1, seat 2", "row 2, seat 1", "Protect their needs", "Save", "Undo"] {
    tab.click(control)
  }

  expect saved_chart(tab) == chart
  tab.click("Redo")
  tab.reload()
  use_class_menu(tab, "Class 4", "Back up or restore…")
  tab.click("Download a backup")

  home = open_tab("/", browser: "home")
  use_class_menu(home, "Sample class", "Back up or restore…")
  home.add_file("backup.json", "application/json", tab.downloads()[0].text().bytes)
  home.type(css("input[type=file]"), "backup.json")

  suitable_desks: List<Desk> = [desk_at(0, 1), desk_at(1, 0)]
  chart.describe(1, "Ann", Notes { helpers: [2], suitable_desks, is_protected: true })
  for browser in [tab, home] {
    for control in ["Close", "Pupils"] { browser.click(control) }
    expect browser.texts(css("td small")) == ["Sit with Bo", "2 suitable desks", "Protected"]
    expect saved_chart(browser) == chart
  }
}

fn ask_to_delete(tab: BrowserTab) { use_class_menu(tab, "Otters", "Delete this class…") }

test "deleting a class opens the first, and Undo opens it again in its old place" {
  tab = start_otters()
  create_class(tab, "Otters", "Wrens")
  switch_class(tab, "Wrens", "Otters")
  ask_to_delete(tab)
  tab.click("Delete")
  expect tab.is_visible("Class: Sample class")
  tab.click("Undo")
  expect tab.is_visible("Class: Otters")
  expect listed_classes(tab) == ["Sample class", "Otters", "Wrens"]
}

test "the form for a new class stays open while another tab deletes the open one" {
  (tab, other) = (start_otters(), open_tab("/"))
  use_class_menu(tab, "Otters", "New class…")
  tab.type("Class name", "Wrens")
  ask_to_delete(other)
  other.click("Delete")
  expect tab.value("Class name") == "Wrens"
  tab.click("Create")
  expect tab.is_visible("Class: Wrens") and listed_classes(tab) == ["Sample class", "Wrens"]
}

// The first tab is asking whether to delete the Otters, which the second has open too.
fn two_tabs() -> (BrowserTab, BrowserTab) {
  (tab, other) = (open_school(School { classes: [otters(), wrens()] }), open_tab("/"))
  ask_to_delete(tab)
  (tab, other)
}

const not_deleted = "Otters was changed in another tab, so it wasn’t deleted here."

test "Delete says why it kept a class that another tab has changed, and can be asked again" {
  (tab, other) = two_tabs()
  for name in ["Ann", "Cy"] { other.click(desk_of(name)) }
  tab.click("Delete")
  expect tab.is_visible(not_deleted)
  expect seated(tab) == ["Cy Bo Ann Dev - -", empty_row, empty_row, empty_row].join(" ")
  expect saved_school(tab).classes.size == 2
  ask_to_delete(tab)
  tab.click("Delete")
  expect saved_school(tab).classes == [wrens()]
}

test "another tab's change to another class doesn't stop Delete" {
  (tab, other) = two_tabs()
  switch_class(other, "Otters", "Wrens")
  add_pupils(other, ["Fay"])
  tab.click("Delete")
  expect saved_school(tab).classes
    == [Class { name: "Wrens", chart: chart_of(:pairs, ["Eli Fay"]) }]
  expect not tab.is_visible(not_deleted)
}

test "Delete says so, by the name in its question, if another tab renamed or deleted the class" {
  (tab, other) = two_tabs()
  if each(true, false) {
    use_class_menu(other, "Otters", "Rename this class…")
    other.type("Class name", "Seals")
    other.click("Rename")
  } else {
    ask_to_delete(other)
    other.click("Delete")
  }

  theirs = saved_school(other)
  tab.click("Delete")
  expect tab.is_visible(not_deleted) and saved_school(tab) == theirs
}

type Meddling = swap | rename | file_chart | delete | add_class

// The first class and the last are exact copies, so the one that's asked about can be mistaken.
test "Delete takes just the class that was asked about, or else takes none and says why" {
  (asked, meddled) = each((0, 0), (0, 1), (0, 2), (2, 0), (2, 1), (2, 2))
  meddling = each(Meddling.all)
  var classes: List<Class> = [otters(), wrens(), otters()]
  tab = open_school(School { classes, open: asked })
  ask_to_delete(tab)

  match meddling {
    :swap => classes[meddled].chart.swap(desk_at(0, 0), desk_at(0, 1))
    :rename => classes[meddled].name = "Seals"
    :file_chart => classes[meddled].earlier = as_earlier([classes[meddled].chart])
    :delete => _ = classes.remove(meddled)
    :add_class => classes.push(Class("Larks"))
  }

  save_elsewhere(tab, School { classes }, is_heard: each(true, false))
  tab.click("Delete")

  is_changed = meddled == asked and meddling != :add_class
  if not is_changed {
    _ = classes.remove(asked - Int(meddling == :delete and meddled < asked))
  }

  expect saved_school(tab).classes == classes
  expect tab.is_visible(not_deleted) == is_changed

  // Either way, the tab has caught up.
  expect listed_classes(tab) == classes.map(class => class.name)
}
