import test_tabs { BrowserTab, css, open_tab, role }
import ../driver {
  desk_in, desk_of, open_school, open_with, save_elsewhere, saved_chart, saved_school, seated,
  switch_class,
}
import ../rules/chart { Chart }
import ../rules/fixtures { chart_of }
import ../rules/school { Class, School }

with test_tabs

test "an aisle or a new style changes who's a neighbor" {
  tab = open_with(chart_of(:rows, ["Ann Bo:chatty Cy:chatty Di"]))
  for (button, verdict) in [
    ("Aisle after seat 2", "Every need is met"),
    ("Aisle after seat 2", "1 broken need"),
    ("Tables of 4", "Every need is met"),
  ] {
    tab.click("Room")
    tab.click(button)
    tab.click("Seating")
    expect tab.texts(css(".needs h2")) == [verdict]
  }
}

test "the room's figures follow its size and its gaps" {
  tab = open_with(chart_of(:fours, ["Ann Bo", "- -"]))
  tab.click("Room")
  tab.click("Tables across: more")
  tab.click("Take away row 1, seat 1")
  expect tab.is_visible("7 desks for 2 pupils") and tab.texts(css("output")) == ["2", "1"]
  expect tab.is_disabled("Rows of tables: fewer")
  tab.click("Put back row 1, seat 1")
  tab.click("Tables across: fewer")
  tab.click("Seating")
  expect seated(tab) == "- Bo Ann -"
}

test "a desk that's needed stays, and the page says why" {
  tab = open_with(chart_of(:rows, ["Ann:pinned Bo"]))
  tab.click("Room")
  tab.click("Desks across: fewer")
  expect tab.is_visible("There wouldn’t be a desk for everyone. Add some elsewhere first.")
  tab.click("Rows: more")
  tab.click("Take away row 1, seat 1")
  expect tab.is_visible("Ann is pinned to a desk that would go. Unpin them first.")
  expect tab.is_visible("4 desks for 2 pupils")
}

// Chooses each style in turn, and returns how many desks the page then says there are.
fn try_styles(tab: BrowserTab, styles: [Style]) -> Text {
  var counts = List<Text>()
  tab.click("Room")
  for style in styles {
    tab.click(role(:button, style.label))
    counts.push(tab.texts(css("aside h2"))[0].cut(' ').0)
  }

  counts.join(" ")
}

fn rows_of_five() -> Chart {
  chart_of(:rows, ["A B C D E", "F G H I J", "K L M N O", "P Q R S T"], aisles: [1])
}

test "an empty room loses no desks to a run of styles" {
  school = School { classes: [Class("Otters")] }
  tab = open_school(school)
  expect try_styles(tab, [:sixes, :fours, :pairs]) == "36 24 24" and saved_school(tab) == school
}

test "a full room gains no desks from a run of styles" {
  tab = open_with(rows_of_five())
  expect try_styles(tab, [:pairs, :sixes, :rows]) == "24 36 20"
  expect saved_chart(tab) == rows_of_five()
}

test "a pupil who's moved to one of a style's new desks stays there" {
  tab = open_with(rows_of_five())
  expect try_styles(tab, [:sixes]) == "36"
  for control in ["Seating", desk_of("A"), desk_in(6, 6)] { tab.click(control) }
  expect try_styles(tab, [:rows]) == "36"
  tab.click("Seating")
  expect tab.name_of(desk_of("A")) == "A, row 6, seat 6"
}

// The Otters had one desk in a row, and are trying a table of 6.
fn open_in_a_run() -> BrowserTab {
  otters = Class { name: "Otters", chart: chart_of(:rows, ["Ann:pinned"]) }
  tab = open_school(School { classes: [otters, Class("Wrens")] })
  expect try_styles(tab, [:sixes]) == "6"
  tab
}

type Ending = move_door | unpin | undo | redo | visit_class | reload | other_tab

test "once a run has ended, the next starts from the room as it then is" {
  set_time_limit(120s)
  tab = open_in_a_run()
  match each(Ending.all) {
    :move_door => tab.type("Where the door is", "Back wall, on the left")
    :unpin => for control in ["Seating", desk_of("Ann"), "Unpin"] { tab.click(control) }
    :undo => for control in ["Pairs", "Undo"] { tab.click(control) }
    :redo => for control in ["Undo", role(:button, "Rows"), "Redo"] { tab.click(control) }
    :visit_class => {
      switch_class(tab, "Otters", "Wrens")
      switch_class(tab, "Wrens", "Otters")
    }
    :reload => tab.reload()
    :other_tab => switch_class(open_tab("/"), "Otters", "Wrens")
  }

  expect try_styles(tab, [:fours, :rows, :sixes]) == "8 6 6"
}

test "one class's run doesn't size another's room" {
  tab = open_in_a_run()
  switch_class(tab, "Otters", "Wrens")
  expect try_styles(tab, [:rows]) == "24"
}

test "a run outlasts looking around, and steps that are refused or change nothing" {
  tab = open_in_a_run()
  for control in ["Tables of 6", "Take away row 1, seat 1", "Seating", desk_of("Ann")] {
    tab.click(control)
  }

  tab.press("ctrl+shift+z")
  switch_class(tab, "Otters", "Otters")
  _ = open_tab("/")
  expect try_styles(tab, [:rows]) == "1"
}

test "each style in a run is a step to undo" {
  tab = open_in_a_run()
  expect try_styles(tab, [:fours]) == "4"
  for heading in ["6 desks for 1 pupil", "1 desk for 1 pupil"] {
    tab.click("Undo")
    expect tab.is_visible(heading)
  }
}

test "another tab's save ends a run, whether or not it has been heard" {
  tab = open_in_a_run()
  var school = saved_school(tab)
  (widened, expected) = each((0, "16 12"), (1, "8 6"))
  furnishing.alter(edit school.classes[widened].chart, :widen(1))
  save_elsewhere(tab, school, is_heard: each(true, false))
  expect try_styles(tab, [:fours, :sixes]) == expected and saved_school(tab) == school
}

test "a style for a class that another tab has just deleted changes no other class" {
  tab = open_in_a_run()
  remaining = School { classes: [Class("Wrens")] }
  save_elsewhere(tab, remaining, is_heard: false)
  expect try_styles(tab, [:rows]) == "24" and saved_school(tab) == remaining
  expect try_styles(tab, [:sixes, :pairs]) == "36 24"
}

test "a run goes on while the storage is full, and loses no unsaved work" {
  tab = open_in_a_run()
  tab.set_storage_full(true)
  tab.click("Tables across: more")
  expect try_styles(tab, [:fours, :rows]) == "16 12"
  tab.set_storage_full(false)
  expect try_styles(tab, [:fours, :sixes]) == "16 12"
  expect saved_chart(tab).room.desks().size == 12
}
