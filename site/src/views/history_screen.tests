import test_tabs { BrowserTab, css, open_tab, role, wait }
import ../driver {
  add_pupils, as_drawn, choose, desk_in, desk_of, open_notes, open_school, open_with,
  save_elsewhere, saved_chart, saved_school, seated, start_otters,
}
import ../rules/chart { Chart }
import ../rules/fixtures { as_earlier, chart_of, desk_at, empty_row, otters, rows_of }
import ../rules/room { Room }
import ../rules/roster { enroll }
import ../rules/school { Class, School }

with test_tabs

test "the table says who sat with whom, and a forgotten chart stops counting" {
  first = chart_of(:pairs, ["Ann Bo Cy -"])
  tab = open_with(first, [first, first.swapped(desk_at(0, 1), desk_at(0, 2)), first])
  tab.click("History")
  expect tab.texts(css(".history h3")) == ["Chart 3", "Chart 2", "Chart 1"]
  expect tab.texts(css(".partner-list")) == ["Bo ×2, Cy", "Ann ×2", "Ann"]
  expect tab.texts(css(".met")) == ["2 of 2", "1 of 2", "1 of 2"]
  tab.click("Forget Chart 2")
  expect tab.texts(css(".partner-list")) == ["Bo ×2", "Ann ×2", "Nobody yet"]
}

test "a remembered chart is listed by its name, without those who have left" {
  tab = open_with(chart_of(:pairs, ["Ann Bo"]))
  tab.click("History")
  expect tab.is_visible("No earlier charts yet")
  tab.click("Seating")
  tab.click("Start the next chart")
  tab.type("Remember the present chart as", "Autumn")
  tab.press("enter")
  tab.click("Pupils")
  tab.click("Remove Ann")
  tab.click("History")
  expect tab.texts(css(".history h3")) == ["Autumn"] and tab.texts(css(".history .name")) == ["Bo"]
}

test "a double click forgets only one chart" {
  chart = chart_of(:pairs, ["Ann Bo"])
  tab = open_with(chart, [chart, chart])
  tab.click("History")
  tab.double_click("Forget Chart 2")
  expect tab.texts(css(".history h3")) == ["Chart 1"]
}

test "an earlier chart is drawn as it was, with its date" {
  chart = chart_of(:pairs, ["Ann Bo", "Cy Di"])
  tab = open_with(chart, [chart.swapped(desk_at(0, 0), desk_at(1, 1))])
  tab.click("History")
  expect as_drawn(tab, css(".history .spot")) == "Di Bo Cy Ann"
  expect tab.is_visible("Until Sep 1, 2026")
}

const first_seats = rows_of(otters().chart).join(" ")

fn file_as(tab: BrowserTab, title: Str) {
  tab.click("Start the next chart")
  tab.type("Remember the present chart as", title)
  tab.click("Remember and shuffle")
}

// The class sat like this in Chart 1, and has been shuffled since.
fn after_chart_1(chart: Chart = otters().chart) -> BrowserTab {
  tab = open_with(chart)
  file_as(tab, "Chart 1")
  tab
}

fn ask_for(tab: BrowserTab, title: Str) {
  for control in ["History", "Bring back {title}"] { tab.click(control) }
}

fn move(tab: BrowserTab, name: Str, row: Int, seat: Int) {
  for control in [desk_of(name), desk_in(row, seat)] { tab.click(control) }
}

fn titles(tab: BrowserTab) -> List<Text> {
  tab.click("History")
  tab.texts(css(".history h3"))
}

test "a chart that's brought back still counts, and is undone, redone and saved" {
  tab = after_chart_1()
  move(tab, "Ann", 4, 6)
  (seats, before) = (seated(tab), saved_school(tab))
  ask_for(tab, "Chart 1")
  expect seated(tab) == first_seats and tab.is_visible("Chart 1 is back.")
  expect tab.texts(css(".partners li")) == [
    "Ann and Bo sat together in 1 earlier chart.",
    "Cy and Dev sat together in 1 earlier chart.",
  ]
  expect titles(tab) == ["Chart 1"]
  for control in ["Seating", "Undo"] { tab.click(control) }
  expect seated(tab) == seats and seats.ends_with("Ann") and saved_school(tab) == before
  tab.click("Redo")
  tab.reload()
  expect seated(tab) == first_seats
}

test "the desks come back and are printed, but the door stays where it is" {
  tab = after_chart_1()
  for control in ["Room", role(:button, "Rows"), "Take away row 4, seat 6"] { tab.click(control) }
  tab.type("Where the door is", "Back wall, on the left")
  before = saved_school(tab)
  ask_for(tab, "Chart 1")
  expect seated(tab) == first_seats
  tab.click("Room")
  expect tab.is_visible("24 desks for 4 pupils") and tab.is_visible("Pairs across")
  expect tab.texts(css("output")) == ["3", "4"]
  expect saved_chart(tab).room.door == :back_left

  tab.set_printing(true)
  expect as_drawn(tab, css(".paper [data-from=teacher] .spot")) == "Dev Cy Bo Ann"
  expect as_drawn(tab, css(".paper [data-from=door] .spot")) == "Ann Bo Cy Dev"
  expect not tab.is_visible("Chart 1 is back.")
  tab.set_printing(false)
  tab.click("Undo")
  expect saved_school(tab) == before
}

test "those who have left stay gone, and newcomers are seated and named in the order they joined" {
  tab = after_chart_1()
  for control in ["Pupils", "Remove Bo"] { tab.click(control) }
  for name in ["Fay", "Eli"] { add_pupils(tab, [name]) }
  ask_for(tab, "Chart 1")
  expect seated(tab).starts_with("Ann Fay Cy Dev Eli -")
  expect tab.is_visible("Chart 1 is back. Fay and Eli weren’t in it.")
  add_pupils(tab, ["Gus"])
  ask_for(tab, "Chart 1")
  expect tab.is_visible("Chart 1 is back. Fay, Eli and Gus weren’t in it.")
}

test "a class whose pupils have all left keeps its earlier chart, which can come back" {
  tab = start_otters()
  for control in ["Start the next chart", "Remember and shuffle", "Pupils"] { tab.click(control) }
  for name in ["Ann", "Bo", "Cy", "Dev"] {
    tab.click("Remove {name}")
    wait(1s)  // The next row's button is now in the same place.
  }

  expect titles(tab) == ["Chart 1"] and tab.is_visible("The class has no pupils.")
  expect tab.count(css(".history .name")) == 0
  tab.click("Bring back Chart 1")
  expect tab.is_visible("Chart 1 is back.") and tab.is_visible("No pupils yet")
  tab.click("Print")
  expect tab.texts(css(".previews h2")) == ["Otters", "Otters"]
  expect tab.count(css(".previews .name")) == 0
}

test "a chart with too few desks is refused until the class fits it" {
  tab = after_chart_1(chart: chart_of(:pairs, ["Ann Bo Cy Dev"]))
  add_pupils(tab, ["Eli"])
  before = saved_school(tab)
  ask_for(tab, "Chart 1")
  expect tab.is_visible("Chart 1 has too few desks for this class.")
  expect tab.is_visible("Bring back Chart 1") and saved_school(tab) == before
  for control in ["Pupils", "Remove Dev"] { tab.click(control) }
  ask_for(tab, "Chart 1")
  expect seated(tab) == "Ann Bo Cy Eli" and tab.is_visible("Chart 1 is back. Eli wasn’t in it.")
}

test "a chart comes back with today's names and notes, even if it breaks a protected need" {
  tab = after_chart_1()
  open_notes(tab, "Bo")
  tab.type("Name", "Bob")
  tab.click("Save")
  open_notes(tab, "Ann")
  choose(tab, "Keep apart from", "Bob")
  for control in ["Protect their needs", "Save", "Shuffle"] { tab.click(control) }
  expect tab.is_visible("Every need is met")
  ask_for(tab, "Chart 1")
  expect seated(tab).starts_with("Ann Bob Cy Dev") and tab.is_visible("1 broken need")
  expect tab.texts(css(".needs li")) == ["Ann and Bob should be kept apart. Protected"]
}

test "bringing back the chart that's already there adds nothing to undo" {
  set_time_limit(120s)
  tab = after_chart_1()
  for i, name in ["Dev", "Cy", "Bo", "Ann"] { move(tab, name, 2, i + 1) }
  file_as(tab, "Spring")
  for title in ["Chart 1", "Spring", "Spring"] {
    ask_for(tab, title)
    expect tab.is_visible("{title} is back.") and tab.is_visible("Shuffle")
    expect titles(tab) == ["Spring", "Chart 1"]
  }

  tab.click("Seating")
  expect seated(tab) == [empty_row, "Dev Cy Bo Ann - -", empty_row, empty_row].join(" ")
  tab.click("Undo")
  expect seated(tab) == first_seats and titles(tab) == ["Spring", "Chart 1"]
}

test "a chart that would move pinned pupils is refused until they're unpinned" {
  chart = chart_of(:pairs, ["Ann:pinned Bo:pinned Cy:pinned -"])
  unpinned = chart_of(:pairs, ["Ann Bo Cy -"])
  tab = open_with(chart, [unpinned.swapped(desk_at(0, 0), desk_at(0, 1))])
  for (name, words) in [("Ann", "Ann and Bo, who are"), ("Bo", "Bo, who is")] {
    ask_for(tab, "Chart 1")
    expect tab.is_visible("Chart 1 would move {words} pinned. Unpin them first.")
    for control in ["Seating", desk_of(name), "Unpin"] { tab.click(control) }
    expect seated(tab) == "Ann Bo Cy -"
  }

  ask_for(tab, "Chart 1")
  expect seated(tab) == "Bo Ann Cy -" and tab.name_of(desk_of("Cy")).ends_with("pinned")
}

test "on a phone, a double click far down History shows the plan, and is one step to undo" {
  chart = otters().chart
  tab = open_with(chart.swapped(desk_at(0, 0), desk_at(3, 5)), [chart, chart, chart])
  tab.resize(375, 500)
  tab.click("History")
  tab.double_click("Bring back Chart 1")
  expect seated(tab) == first_seats and tab.bounding_box(css(".top-bar")).y == 0.0
  expect tab.is_visible("Click two desks to swap their pupils.")
  tab.press("ctrl+z")
  expect seated(tab).ends_with("Ann") and tab.is_disabled("Undo")
}

test "the largest room comes back, with half of its pupils new" {
  set_time_limit(120s)
  var chart = Chart(Room { style: :sixes, columns: 12, rows: 12 })
  enroll(edit chart, List.filled_by(144, n => "P{n}"))
  earlier = copy chart
  for id in 1..=144 by 2 { chart.remove(id) }
  chart.refurnish(Room { ..chart.room, style: :rows, rows: 6 })
  enroll(edit chart, List.filled_by(72, n => "N{n}"))
  tab = open_with(chart, [earlier])
  ask_for(tab, "Chart 1")
  expect seated(tab) == List.filled_by(72, n => "N{n} P{2 * n + 1}").join(" ")
}

fn scroll_history(tab: BrowserTab, pixels: F64) {
  tab.click("History")
  tab.scroll_by(css(".top-bar h1"), 0.0, pixels)
}

fn messages(tab: BrowserTab) -> List<Text> {
  tab.texts(css(".toast")).map(text => text.replace(" ×", ""))
}

fn no_longer_counts(title: Str) -> Text { "{title} no longer counts. Undo brings it back." }

test "a double click at the bottom of History forgets one chart, and names it" {
  tab = after_chart_1()
  for n in 2..=4 { file_as(tab, "Chart {n}") }
  tab.resize(1366, 768)
  scroll_history(tab, 9000.0)
  tab.double_click("Forget Chart 1")
  expect tab.texts(css(".history h3")) == ["Chart 4", "Chart 3", "Chart 2"]
  expect messages(tab) == [no_longer_counts("Chart 1")]
  tab.click("Undo")
  expect titles(tab) == ["Chart 4", "Chart 3", "Chart 2", "Chart 1"]
}

test "on a phone, a double click forgets one chart, and a later click forgets the next" {
  tab = open_tab("/")
  tab.resize(375, 700)
  scroll_history(tab, 9000.0)
  tab.double_click("Forget Start of term")
  expect tab.texts(css(".history h3")) == ["After half term"]
  wait(2s)
  tab.click("Forget After half term")
  expect tab.is_visible("No earlier charts yet")
}

// Two of these charts are alike in everything, and a third has their title.
fn with_lookalikes() -> School {
  chart = otters().chart
  [first, second] = as_earlier([chart, chart]) else panic("there are two")
  namesake = copy as_earlier([chart.swapped(desk_at(0, 0), desk_at(3, 5))])[0]
  earlier: List<EarlierChart> = [first, first, second, namesake]
  School { classes: [Class { ..otters(), earlier }] }
}

fn forget_button(position: Int) -> Text {
  css(".history aside > :nth-last-child({position + 1}) [aria-label^=Forget]")
}

type Press = click | double_click | double_tap

fn press(tab: BrowserTab, button: Str, how: Press) {
  match how {
    :click => tab.click(button)
    :double_click => tab.double_click(button)
    :double_tap => {
      tab.hover(button)
      aim = tab.bounding_box(button)
      for _ in 0..2 {
        page = tab.bounding_box(css("html"))
        tab.finger_down(css("html"), aim.x + 9.0 - page.x, aim.y + 9.0 - page.y)
        tab.finger_up()
        wait(100ms)
      }
    }
  }
}

test "any press on Forget takes just that chart, wherever it is on the screen" {
  (how, position) = (each(Press.all), each(0..4))
  (width, height) = each((1366, 768), (375, 700))
  var school = with_lookalikes()
  tab = open_school(school)
  tab.resize(width, height)
  scroll_history(tab, 9000.0)
  press(tab, forget_button(position), how)

  aimed_at = school.classes[0].earlier.remove(position)
  expect saved_school(tab) == school and messages(tab) == [no_longer_counts(aimed_at.title)]
  expect tab.count(css(".history h3")) == 3
}

test "Forget takes the chart that was shown, whichever one another tab has just forgotten" {
  (position, theirs) = (each(0..3), each(0..3))
  var school = with_lookalikes()
  _ = school.classes[0].earlier.remove(0)
  tab = open_school(school)
  tab.click("History")
  var newest = copy school
  _ = newest.classes[0].earlier.remove(theirs)
  save_elsewhere(tab, newest, is_heard: false)
  tab.click(forget_button(position))

  earlier = school.classes[0].earlier
  expect saved_school(tab).classes[0].earlier
    == [0, 1, 2].filter(i => i != position and i != theirs).map(i => earlier[i])
  expect messages(tab).size == Int(position != theirs)
}
