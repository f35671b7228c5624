import test_tabs { BrowserTab, css, role }
import unicode
import ../driver { as_drawn, desk_of, open_notes, open_with }
import ../rules/chart { Chart }
import ../rules/fixtures { chart_of, desk_at }
import ../rules/pupil { Notes }

with test_tabs

fn as_printed(tab: BrowserTab, viewpoint: Viewpoint) -> Text {
  as_drawn(tab, css(".paper [data-from={viewpoint.name}] .spot"))
}

test "both sheets have the latest seats, each the right way round" {
  tab = open_with(chart_of(:rows, ["Ann Bo Cy", "Di Ed Flo"]))
  tab.click(desk_of("Ann"))
  tab.click(desk_of("Bo"))
  tab.click("Room")
  tab.type("Where the door is", "Left wall, at the back")
  tab.click("Print")
  expect tab.count(css(".previews .name")) == 12
  tab.set_printing(true)
  expect as_printed(tab, :teacher) == "Flo Ed Di Cy Ann Bo"
  expect as_printed(tab, :door) == "Cy Flo Ann Ed Bo Di"
}

test "printing gives names only, even while a pupil's notes are open" {
  tab = open_with(chart_of(:pairs, ["Ann:chatty:pinned Bo:chatty:left"]))
  open_notes(tab, "Bo")
  tab.type("Private remark", "Has asthma.")
  expect tab.is_visible(role(:dialog)) and tab.is_visible(css(".needs"))
  tab.set_printing(true)
  expect not tab.is_visible(role(:dialog)) and not tab.is_visible(css(".needs"))
  words = tab.texts(css("body"))[0].words().list().join(" ")
  expect words
    == "Class 4 Seen from the teacher’s desk Board Door Teacher Ann Bo "
      + "Class 4 Seen from the door Board Door Teacher Ann Bo"
}

test "a support plan changes nothing on either sheet, even while it's open" {
  var chart = chart_of(:pairs, ["Ann -", "- Bo"])
  plain = open_with(chart)
  plain.set_printing(true)
  (words, shapes) = (plain.texts(css("body")), plain.bounding_boxes(css(".paper *")))
  plain.set_printing(false)

  notes = Notes { helpers: [2], suitable_desks: [desk_at(0, 1), desk_at(1, 0)], is_protected: true }
  chart.describe(1, "Ann", notes)
  tab = open_with(chart)
  open_notes(tab, "Ann")
  expect tab.is_checked("Protect their needs")
  tab.set_printing(true)
  expect tab.texts(css("body")) == words and tab.bounding_boxes(css(".paper *")) == shapes
}

test "a long name stays on its desk" {
  var chart = chart_of(:rows, ["- - -"])
  for name in ["Wilhelmina", "Maximiliano Featherstonehaugh-Okonkwo", "Jo Ann de la Cruz"] {
    _ = chart.add(name)
  }

  tab = open_with(chart)
  tab.set_printing(true)
  desks = tab.bounding_boxes(css(".paper .spot"))
  expect desks.size == 6
  for i, name in tab.bounding_boxes(css(".paper .name")) {
    expect name.width <= desks[i].width and name.height <= desks[i].height
  }
}

test "a name with wide letters isn't broken over two lines" {
  tab = open_with(chart_of(:rows, ["Bo Mohammed"]))
  tab.set_printing(true)
  names = tab.bounding_boxes(css(".paper [data-from=door] .name"))
  expect names[1].height <= names[0].height
}

fn names_off_their_desks(chart: Chart) -> List<Text> {
  tab = open_with(chart)
  tab.set_printing(true)
  (desks, names) = (tab.bounding_boxes(css(".paper .spot")), tab.texts(css(".paper .name")))
  expect names.size == 2 * chart.pupils.size

  var too_wide = List<Text>()
  for i, box in tab.bounding_boxes(css(".paper .name")) {
    if box.width > desks[i].width { too_wide.push(names[i]) }
  }

  too_wide
}

test "a name in Cyrillic capitals stays on its desk" {
  expect names_off_their_desks(chart_of(:rows, ["ШАМШИДИН"])) == []
}

const alphabets: List<Text> = [
  "abcdefghijklmnopqrstuvwxyzàæçđéłñöøœơşư",
  "абвгдежзиклмнопрстуфхцчшщъыьэюяљњ",
  "αβγδεζηθικλμνξοπρστυφχψω",
]

test "a name stays on its desk, whichever Latin, Cyrillic or Greek letter it's made of" {
  set_time_limit(120s)
  alphabet = each(alphabets)
  var chart = chart_of(:rows, List.filled(10, "- - - - - - - -"))
  for letter in "{alphabet}{unicode.upper(alphabet)}".chars { _ = chart.add("{letter}".repeat(6)) }

  expect names_off_their_desks(chart) == []
}
