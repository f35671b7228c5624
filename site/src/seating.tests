import test_tabs { BrowserTab, css, role }
import ./driver {
  add_pupils, as_drawn, choose, desk_in, desk_of, open_notes, open_with, seated, start_otters,
  tip_on,
}
import ./rules/chart { Chart }
import ./rules/fixtures { chart_of, desk_at, empty_row, otters, reseated }
import ./rules/pupil { Notes }
import ./rules/room { Style }

with test_tabs

test "clicking two desks swaps their pupils, and either may be empty" {
  tab = open_with(chart_of(:pairs, ["Ann Bo", "- -"]))
  tab.click(desk_of("Ann"))
  tab.click(desk_of("Bo"))
  expect seated(tab) == "Bo Ann - -"
  tab.click(desk_in(2, 1))
  tab.click(desk_in(2, 2))
  expect tab.is_visible("Click the pupil who should move to this desk.")
  tab.click(desk_of("Bo"))
  expect seated(tab) == "- Ann - Bo"
}

test "a click on a pupil's figure counts as one on their desk" {
  tab = open_with(chart_of(:pairs, ["Ann -"]))
  tab.click(css(".figure circle"))
  tab.click(desk_in(1, 2))
  expect seated(tab) == "- Ann"
}

test "a second click on a desk, Escape or the button lets go of it" {
  tab = open_with(chart_of(:pairs, ["Ann Bo"]))
  tab.click(desk_of("Ann"))
  tab.click(desk_of("Ann"))
  tab.click(desk_of("Bo"))
  tab.press("escape")
  tab.click(desk_of("Ann"))
  tab.click("Let go")
  tab.click(desk_of("Bo"))
  expect seated(tab) == "Ann Bo" and tab.is_disabled("Undo")
}

test "a pinned pupil can't be swapped until they're unpinned" {
  tab = open_with(chart_of(:pairs, ["Ann Bo"]))
  tab.click(desk_of("Ann"))
  tab.click("Pin")
  tab.click(desk_of("Ann"))
  tab.click(desk_of("Bo"))
  tab.click(desk_of("Ann"))
  expect seated(tab) == "Ann Bo" and tab.is_visible("Ann is pinned, so nobody moved.")
  tab.click("Let go")
  tab.click(desk_of("Ann"))
  tab.press("p")
  tab.click(desk_of("Ann"))
  tab.click(desk_of("Bo"))
  expect seated(tab) == "Bo Ann"
}

test "a picked pupil's neighbors are marked, and not the pupil across the aisle" {
  tab = open_with(chart_of(:pairs, ["Ann Bo Cy Di", "Ed Flo Gus Hal"]))
  tab.click(desk_of("Bo"))
  expect tab.count(css(".neighbor")) == 2
  expect tab.count(css(".neighbor[aria-label^=Ann], .neighbor[aria-label^=Flo]")) == 2
}

test "a desk's tip has its pupil's notes, but not the remark" {
  tab = start_otters()
  open_notes(tab, "Ann")
  tab.type("Height", "Short")
  for box in ["Left-handed", "Protect their needs"] { tab.click(box) }
  choose(tab, "Keep apart from", "Cy")
  choose(tab, "Sit with one of", "Bo")
  tab.type("Private remark", "Has asthma.")
  tab.click("Save")
  expect tip_on(tab, "Ann") == "Short · Left-handed · Kept apart · Needs a helper · Protected"
  expect tip_on(tab, "Cy") == "Kept apart" and tip_on(tab, "Bo") is none
}

test "a suggestion says what it will do, marks its desks and then does that" {
  tab = open_with(chart_of(:pairs, ["Ann:pinned Bo", "Cy:front Di:front"]))
  expect tab.is_visible("Swap Bo and Cy") and tab.is_visible("That leaves 1 broken need.")
  expect tab.count(css(".suggested")) == 2
  expect tab.count(css(".suggested[aria-label^=Bo], .suggested[aria-label^=Cy]")) == 2
  tab.click("Do it")
  expect seated(tab) == "Ann Cy Bo Di" and tab.texts(css(".needs h2")) == ["1 broken need"]
  expect tab.has_text(css(".needs"), "No single swap would lower that.")
}

test "a suggestion can be a move to an empty desk" {
  tab = open_with(chart_of(:pairs, ["Ann:pinned -", "Cy:front -"]))
  expect tab.is_visible("Move Cy to row 1, seat 2")
}

test "a pupil who needs the front is brought up from the far end of a table of 6" {
  tab = open_with(chart_of(:sixes, ["Bo:pinned Cy:pinned", "Di:pinned Ed", "Ann:front -"]))
  expect tab.texts(css(".needs li")) == ["Ann needs to be at the front."]
  tab.click(each("Do it", "Shuffle"))
  expect seated(tab).starts_with("Bo Cy Di Ann") and tab.is_visible("Every need is met")
}

test "two who are kept apart get a line on the diagonal, and are moved out of reach" {
  rows = ["Ann:chatty - - - - -", "- Bo:chatty:1 - - - -", empty_row, empty_row]
  tab = open_with(chart_of(:pairs, rows))
  expect tab.texts(css(".needs li")) == ["Ann and Bo should be kept apart."]
  expect tab.attribute(css("g[data-need=distance] path"), "d") == "M118 224 Q204 264 218 356"
  expect tab.is_visible("Nobody has a partner")
  tab.click(desk_of("Bo"))
  expect tab.count(css(".neighbor")) == 3 and tab.count(css(".neighbor[aria-label^=Ann]")) == 0
  expect tab.texts(css("[aria-label*='row 3, seat 2'] + .forecast")) == ["−1"]
  expect tab.texts(css("[aria-label*='row 2, seat 3'] + .forecast")) == ["−1"]
  expect tab.texts(css("[aria-label*='row 2, seat 1'] + .forecast")) == ["+1"]
  tab.click(each("Do it", "Shuffle"))
  expect tab.is_visible("Every need is met")
}

test "a partner at the weaker ear is mended by a swap, the suggestion or a shuffle" {
  tab = open_with(otters(front_row: "Bo Ann:right_ear - - - -").chart)
  expect tab.texts(css(".needs li")) == ["Ann’s weaker left ear is toward Bo."]
  expect tab.is_visible("That leaves 0 broken needs.")
  tab.click(desk_of("Ann"))
  expect tab.texts(css("[aria-label^=Bo] + .forecast")) == ["−1"]
  tab.click(each(desk_of("Bo"), "Do it", "Shuffle"))
  expect seated(tab).contains("Ann Bo") and tab.is_visible("Every need is met")
}

test "a desk's forecast counts the pupil who'd be left with a partner they can't hear" {
  tab = open_with(chart_of(:rows, ["Bo Ann:right_ear Cy -"]))
  tab.click(desk_of("Cy"))
  expect tab.texts(css("[aria-label^=Empty] + .forecast")) == ["+1"]
  tab.click(desk_in(1, 4))
  expect tab.texts(css(".needs li")) == ["Ann’s weaker left ear is toward Bo."]
}

test "with a pupil picked, each desk says what a swap would change" {
  tab = open_with(chart_of(:rows, ["Ann Bo:front", "Cy:front Di"]))
  tab.click(desk_of("Cy"))
  expect tab.texts(css(".forecast")) == ["−1"]
  expect tab.count(css("[aria-label^=Ann] + .forecast")) == 1
  tab.click("Let go")
  tab.click(desk_of("Di"))
  expect tab.texts(css("[aria-label^=Bo] + .forecast")) == ["+1"]
}

test "a shuffle mends the chart round a pinned pupil, and is one step to undo" {
  tab = open_with(chart_of(:pairs, ["Ann Bo:pinned", "Cy:front Di:left"]))
  tab.click("Shuffle")
  expect seated(tab) == "Cy Bo Di Ann" and tab.is_visible("Every need is met")
  tab.click("Undo")
  expect seated(tab) == "Ann Bo Cy Di"
}

// Of the 105 ways to pair off these eight, the earlier charts leave only one with no old partners.
test "the Shuffle button finds the only partners who are still new" {
  chart = chart_of(:pairs, ["A B C D E F G H"])
  rounds = ["ABCDEFGH", "ACBDEGFH", "ADBCEHFG", "AEBFCGDH", "AFBECHDG", "AGBHCEDF"]
  tab = open_with(chart, rounds.map(order => reseated(chart, order)))
  for _ in 0..3 {
    tab.click("Shuffle")
    names = seated(tab)
    partners = names.words().list().chunks(2).map(pair => pair.sorted().join(""))
    expect partners.sorted() == ["AH", "BG", "CF", "DE"]
  }

  tab.click("History")
  expect tab.count(css(".history h3")) == 6
}

test "a pupil stays pinned through new notes, new classmates, a new room and a shuffle" {
  tab = open_with(chart_of(:pairs, ["Ann Bo", "Cy Di:pinned"]))
  for control in ["Pupils", "Di needs the front", "Notes on Di", "Save", "Remove Ann"] {
    tab.click(control)
  }

  add_pupils(tab, ["Ed", "Flo"])
  for control in ["Room", "Rows: more", "Seating", "Shuffle"] { tab.click(control) }

  tab.reload()
  expect tab.name_of(desk_of("Di")) == "Di, row 2, seat 2, pinned"
  expect tab.texts(css(".needs li")) == ["Di needs to be at the front."]
}

test "old partners are counted, listed and joined on the plan" {
  chart = chart_of(:pairs, ["Ann Bo Cy Di Ed Flo"])
  earlier = chart.swapped(desk_at(0, 3), desk_at(0, 4))
  tab = open_with(chart, [earlier, earlier])
  expect tab.is_visible("2 new pairings out of 3")
  expect tab.texts(css(".partners li")) == ["Ann and Bo sat together in 2 earlier charts."]
  expect tab.attribute(css("path.repeat"), "d") == "M118 144 L168 132 L218 144"
}

test "the next charts have new partners until everyone has met" {
  tab = open_with(chart_of(:pairs, ["Ann:pinned Bo Cy Di"]))
  for verdict in ["Every pairing is new", "Every pairing is new", "0 new pairings out of 2"] {
    tab.click("Start the next chart")
    tab.click("Remember and shuffle")
    expect tab.texts(css(".partners h2")) == [verdict] and seated(tab).starts_with("Ann")
  }
}

test "a chart isn't remembered without a name, or after Cancel" {
  tab = open_with(chart_of(:pairs, ["Ann Bo"]))
  tab.click("Start the next chart")
  tab.type("Remember the present chart as", " ")
  expect tab.is_disabled("Remember and shuffle")
  tab.click("Cancel")
  expect tab.is_disabled("Undo")
}

test "after a swap, the names and the figures are drawn at their new desks" {
  tab = open_with(chart_of(:pairs, ["Ann Bo", "Cy Di"]))
  tab.set_reduced_motion(true)
  tab.click(desk_of("Ann"))
  tab.click(desk_of("Di"))
  expect as_drawn(tab, css(".moving")) == "Di Bo Cy Ann"
  heads = tab.bounding_boxes(css(".figure circle"))
  expect heads[0].x > heads[3].x and heads[0].y > heads[3].y
}

test "a suggestion steers clear of an old partner" {
  chart = chart_of(:pairs, ["Ann Bo", "Cy:front Di"])
  tab = open_with(chart, [chart.swapped(desk_at(1, 0), desk_at(0, 0))])
  expect tab.is_visible("Swap Bo and Cy")
}

test "helpers take turns, and come before a new partner" {
  tab = open_with(chart_of(:pairs, ["Ann:with2:with3 Bo Cy Dev"]))
  for expected in [["Ann Cy"][..], ["Ann Bo", "Ann Cy"][..]] {
    for control in ["Start the next chart", "Remember and shuffle"] { tab.click(control) }
    names = seated(tab)
    expect names.words().list().chunks(2).any(pair => expected.has(pair.sorted().join(" ")))
  }
}

fn protect(tab: BrowserTab, name: Str) {
  open_notes(tab, name)
  for control in ["Protect their needs", "Save"] { tab.click(control) }
}

fn marks() -> Text { role(:img, "Breaks a protected need") }

// The pupil's desk has the mark, and says so to a screen reader.
fn is_marked(tab: BrowserTab, name: Str) -> Bool {
  tab.count(css("[aria-label^='{name},'] ~ .ruled-out")) == 1
    and tab.attribute(desk_of(name), "aria-description") == "Breaks a protected need"
}

test "a swap that breaks a protected need isn't suggested, but can be made by hand" {
  tab = open_with(chart_of(:rows, ["Ann:front", "Bo:short:front"]))
  expect tab.is_visible("2 broken needs") and tab.is_visible("That leaves 1 broken need.")
  protect(tab, "Ann")
  expect tab.is_visible("Each swap that would lower that breaks a protected need.")
  expect tab.count(css(".suggestion, .suggested")) == 0
  for control in ["Shuffle", "Start the next chart", "Remember and shuffle"] { tab.click(control) }
  expect seated(tab) == "Ann Bo"
  tab.click("Undo")
  expect seated(tab) == "Ann Bo"

  tab.click(desk_of("Ann"))
  expect tab.texts(css("[aria-label^=Bo] + .forecast")) == ["−1"] and is_marked(tab, "Bo")
  tab.click(desk_of("Bo"))
  expect seated(tab) == "Bo Ann"
  expect tab.texts(css(".needs li")) == ["Ann needs to be at the front. Protected"]
  expect tab.has_text(css(".needs"), "No single swap would lower that.")
  tab.click("Shuffle")
  expect seated(tab) == "Bo Ann"
}

test "a desk warns even where the total wouldn't change, and only where it must" {
  tab = open_with(chart_of(:pairs, ["Ann:front:protected Bo", "Cy:front -"]))
  tab.click(desk_of("Cy"))
  expect is_marked(tab, "Ann") and tab.count(css("[aria-label^=Ann] + .forecast")) == 0
  expect tab.texts(css("[aria-label^=Bo] ~ span")) == ["−1"] and tab.count(marks()) == 1
}

test "a protected need is listed first, and mended first" {
  tab = open_with(chart_of(:rows, ["Ann", "Bo:short:front", "Cy:front"]))
  expect tab.is_visible("3 broken needs")
  expect tab.is_visible("Swap Ann and Bo") and tab.is_visible("That leaves 1 broken need.")
  protect(tab, "Cy")
  expect tab.texts(css(".needs li")) == [
    "Cy needs to be at the front. Protected",
    "Bo needs to be at the front.",
    "Bo can’t see past Ann.",
  ]
  expect tab.is_visible("Swap Ann and Cy") and tab.is_visible("That leaves 2 broken needs.")
  tab.click("Shuffle")
  expect seated(tab).starts_with("Cy")
}

test "a protected pupil is no worse off for having someone else in their way" {
  tab = open_with(chart_of(:rows, ["Ann", "Bo:short:front:protected:pinned", "Cy:front"]))
  expect tab.is_visible("Swap Ann and Cy") and tab.is_visible("That leaves 2 broken needs.")
  tab.click("Do it")
  expect tab.texts(css(".needs li"))
    == ["Bo needs to be at the front. Protected", "Bo can’t see past Cy. Protected"]
}

// Ann is protected, and only her own desk suits her.
fn with_one_suitable_desk(style: Style) -> Chart {
  var chart = chart_of(style, ["Ann Bo:chatty Cy Dev - -", empty_row, empty_row, empty_row])
  chart.describe(1, "Ann", Notes { is_protected: true, suitable_desks: [desk_at(0, 0)] })
  chart
}

test "desks that would break a protected need are marked, and that's explained while any is" {
  tab = open_with(with_one_suitable_desk(:pairs))
  key = css(".warning-key")
  tab.click(desk_of("Ann"))
  expect tab.count(marks()) == 23 and not is_marked(tab, "Ann")
  expect tab.texts(css(".forecast")) == List.filled(23, Text("+1"))
  expect tab.texts(key) == ["Breaks a protected need if you swap there."]
  expect tab.count(css(".tag-icons svg")) == 3
  for desk in [desk_of("Bo"), desk_in(4, 6)] {
    for control in ["Let go", desk] { tab.click(control) }
    expect tab.count(marks()) == 1 and is_marked(tab, "Ann") and tab.count(key) == 1
  }

  tab.click("Let go")
  expect tab.count(marks()) == 0 and tab.count(key) == 0
  for control in [desk_of("Ann"), "Pin", desk_of("Bo")] { tab.click(control) }
  expect tab.count(marks()) == 0 and tab.count(key) == 0
}

test "no mark or number covers a name, and the key fits above the plan without moving it" {
  set_time_limit(120s)
  var chart = with_one_suitable_desk(each(Style.pairs, Style.fours))
  for name in ["Mary Jane Watson", "Jean Luc", "Christopher Robin", "Al", "Wilhelmina Mae"] {
    _ = chart.add(name)
  }

  tab = open_with(chart)
  tab.resize(each(375, 1280), 720)
  plan = tab.bounding_box(css(".stage .plan"))
  tab.click(desk_of("Ann"))
  (key, prompt) =
    (tab.bounding_box(css(".warning-key")), tab.bounding_box(css(".pick-bar [role=status]")))
  expect tab.bounding_box(css(".stage .plan")) == plan and tab.is_visible(css(".warning-key"))
  expect prompt.y + prompt.height <= key.y and key.y + key.height <= plan.y

  signs = tab.bounding_boxes(css(".plan :is(.ruled-out, .forecast)"))
  expect signs.size == 46
  for name in tab.bounding_boxes(css(".stage .name")) {
    for sign in signs {
      is_beside = sign.x + sign.width <= name.x or name.x + name.width <= sign.x
      expect is_beside or sign.y + sign.height <= name.y or name.y + name.height <= sign.y
    }
  }
}
