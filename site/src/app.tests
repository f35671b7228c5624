import json
import test_tabs { css, open_tab, role }
import ./driver {
  desk_in, desk_of, open_with, save_text_elsewhere, saved_school, seated, switch_class,
}
import ./rules/fixtures { as_earlier, chart_of, desk_at, first_backup }
import ./rules/history { Seat }
import ./rules/school { Class, School }

with test_tabs

test "a first visit shows the sample class at its desks" {
  tab = open_tab("/")
  expect tab.count(css("main .desk")) == 24
  expect tab.texts(css("main .name"))[..3] == ["Amara", "Ben", "Chloe"]
}

// This is the example in README.md.
test "two suggestions leave the sample class with one broken need, and it's printed like that" {
  tab = open_tab("/")
  expect tab.is_visible("5 broken needs") and tab.is_visible("11 new pairings out of 12")
  expect tab.texts(css(".needs li")) == [
    "Finn’s weaker left ear is toward the board.",
    "Finn’s weaker left ear is toward Elif.",
    "Priya can’t see past Jonah.",
    "Tariq writes left-handed and bumps Sam.",
    "Grace and Hugo are both chatty.",
  ]
  expect tab.texts(css(".partners li")) == ["Wren and Yusuf sat together in 1 earlier chart."]
  for (swap, left) in [("Finn and Grace", "2 broken needs"), ("Tariq and Wren", "1 broken need")] {
    expect tab.is_visible("Swap {swap}") and tab.is_visible("That leaves {left}.")
    tab.click("Do it")
  }

  expect tab.texts(css(".needs li")) == ["Priya can’t see past Jonah."]
  expect tab.count(css(".suggestion")) == 0

  for control in ["Print", "Print both charts"] { tab.click(control) }
  expect tab.texts(css(".previews h2")) == ["Sample class", "Sample class"]
  expect tab.count(css(".previews .name")) == 48

  for control in ["Seating", "Undo", "Undo"] { tab.click(control) }
  expect tab.is_visible("5 broken needs")
}

test "a change can be undone and redone, and outlasts a reload" {
  tab = open_with(chart_of(:pairs, ["Ann Bo"]))
  expect tab.is_disabled("Undo")
  tab.click(desk_of("Ann"))
  tab.click(desk_of("Bo"))
  tab.click(desk_of("Bo"))
  tab.click("Undo")
  expect seated(tab) == "Ann Bo" and tab.is_visible("Click two desks to swap their pupils.")
  tab.press("ctrl+shift+z")
  tab.reload()
  expect seated(tab) == "Bo Ann"
}

test "Undo takes back the last 200 changes" {
  set_time_limit(480s)
  tab = open_with(chart_of(:pairs, ["Ann Bo"]))
  for _ in 0..201 {
    tab.click(desk_in(1, 1))
    tab.click(desk_in(1, 2))
  }

  for _ in 0..200 { tab.click("Undo") }

  expect seated(tab) == "Bo Ann" and tab.is_disabled("Undo")
}

test "another tab's change drops a half-made swap, and can't be undone from here" {
  tab = open_with(chart_of(:rows, ["Ann Bo Cy"]))
  other = open_tab("/")
  tab.click(desk_in(1, 1))
  tab.click(desk_in(1, 2))
  tab.click(desk_of("Cy"))
  other.click(desk_of("Cy"))
  other.click(desk_of("Ann"))
  tab.click(desk_of("Bo"))
  expect seated(tab) == "Bo Cy Ann" and tab.is_disabled("Undo")
}

test "the page says so if what was saved can't be read" {
  tab = open_tab("/")
  save_text_elsewhere(tab, `{"classes":[]}`)
  expect tab.has_text(css("main"), "Your saved classes couldn’t be read.")
}

test "a class that the first version saved opens with no support plans" {
  tab = open_tab("/")
  save_text_elsewhere(tab, first_backup)
  tab.reload()
  tab.click("Pupils")
  expect tab.texts(css(".pupil-name")) == ["Ann", "Bo"]
}

// The first version of the page would restore such a chart from a backup, and then save it.
test "a wrongly seated earlier chart doesn't hide the saved classes" {
  chart = chart_of(:pairs, ["Ann Bo"])
  tab = open_with(chart, [chart])
  text = json.encode(saved_school(tab))
  save_text_elsewhere(tab, text.replace(`"pupil_id":2`, `"pupil_id":1`))
  tab.reload()
  expect seated(tab) == "Ann Bo"
}

data Seats { seats: List<Seat> }
Seats is json.Json

// This is how an earlier chart's text ends.
fn as_json(seats: [Seat]) -> Text { json.encode(Seats { seats })[1..] }

test "whatever seats an earlier chart was saved with, only the wrong ones are lost" (
  drawn: List<(u8, u8)>,
) {
  set_time_limit(240s)
  seats = drawn.map(((id, column)) => Seat { pupil_id: 1 + id % 3, desk: desk_at(0, column % 4) })
  (chart, other) = (chart_of(:rows, ["Ann Bo:left Cy:pinned"]), chart_of(:pairs, ["Di Ed"]))
  otters = Class { name: "Otters", chart, earlier: as_earlier([chart]) }
  wrens = Class { name: "Wrens", chart: other, earlier: as_earlier([other]) }
  text = json.encode(School { classes: [wrens, otters] })
  right_seats = as_json(otters.earlier[0].seats)

  tab = open_tab("/")
  save_text_elsewhere(tab, text.replace(right_seats, as_json(seats)))
  switch_class(tab, "Wrens", "Otters")

  classes = saved_school(tab).classes
  kept = classes[1].earlier[0].seats
  expect json.encode(School { classes }) == text.replace(right_seats, as_json(kept))
  expect kept.all(seat => seats.has(seat))
  for seat in seats.filter(seat => chart.room.has(seat.desk)) {
    expect kept.any(it => it.pupil_id == seat.pupil_id or it.desk == seat.desk)
  }
}

test "every screen fits a phone" {
  tab = open_tab("/")
  tab.resize(375, 700)
  for screen in Screen.all {
    tab.click(role(:tab, screen.label))
    expect not tab.overflows_horizontally(css("html"))
  }
}

test "random clicking never breaks the page" {
  set_time_limit(480s)
  tab = open_with(chart_of(:pairs, ["Ann:tall Bo:left", "Cy:front:pinned -"]))
  tab.run_random_steps(200)
}

test "the help explains each of the nine needs, old partners and protection" {
  tab = open_tab("/")
  tab.click("Help")
  expect tab.count(css(".help li")) == 11
  tab.press("escape")
  expect tab.count(css(".help li")) == 0
}
