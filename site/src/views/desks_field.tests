import test_tabs { BrowserTab, css }
import ../driver { desk_of, open_notes, open_with, saved_chart, seated }
import ../rules/fixtures { desk_at, otters }

with test_tabs

fn with_two_marks() -> BrowserTab {
  tab = open_with(otters(front_row: "Ann - - - - -").chart)
  open_notes(tab, "Ann")
  for control in ["row 1, seat 6", "row 4, seat 6", "Save"] { tab.click(control) }

  tab
}

fn saved_marks(tab: BrowserTab) -> List<Desk> { saved_chart(tab).pupils[0].notes.suitable_desks }

test "a mark outlasts its desk, and a Save while that's gone" {
  tab = with_two_marks()
  expect tab.texts(css(".needs li")) == ["Ann needs a suitable desk."]
  expect seated(tab).starts_with("Ann") and tab.count(css(".plan .need-badge")) == 1

  for control in ["Room", "Take away row 1, seat 6", "Seating"] { tab.click(control) }
  expect tab.is_visible("Move Ann to row 4, seat 6")

  for control in ["Room", "Rows: fewer", "Seating"] { tab.click(control) }
  expect tab.texts(css(".needs li")) == ["No desk in the room suits Ann."]
  expect tab.count(css(".suggestion")) == 0

  open_notes(tab, "Ann")
  tab.type("Private remark", "Uses a wheelchair.")
  for control in ["Save", "Room", "Rows: more", "Seating"] { tab.click(control) }
  expect tab.is_visible("Move Ann to row 4, seat 6")
  tab.click("Pupils")
  expect tab.texts(css("td small"))
    == ["2 suitable desks, 1 not in the room now", "Uses a wheelchair."]
}

test "the small plan has the board, the door and the marks, and a second click removes one" {
  tab = with_two_marks()
  open_notes(tab, "Ann")
  expect tab.texts(css("dialog .plan text")) == ["Board", "Door", "Teacher"]
  expect tab.count(css("dialog [aria-pressed=true]")) == 2
  for control in ["row 1, seat 6", "Save"] { tab.click(control) }
  expect saved_marks(tab) == [desk_at(3, 5)]
}

test "Clear removes every mark, even one whose desk is gone" {
  tab = with_two_marks()
  for control in ["Room", "Rows: fewer", "Seating"] { tab.click(control) }
  open_notes(tab, "Ann")
  for control in ["Clear", "Save"] { tab.click(control) }
  expect saved_marks(tab) == [] and tab.is_visible("Every need is met")
}

test "picking a pupil shows their desks, even if they're pinned" {
  tab = with_two_marks()
  for button in ["Pin", "Unpin"] {
    expect tab.count(css(".suitable")) == 0
    tab.click(desk_of("Ann"))
    expect tab.count(css(".suitable")) == 2
    for row in [1, 4] {
      expect tab.count(css(".suitable[aria-label$='row {row}, seat 6, suits Ann']")) == 1
    }

    tab.click(button)
  }
}
