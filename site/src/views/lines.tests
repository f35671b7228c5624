import test_tabs { BoundingBox, BrowserTab, css, role }
import ../driver { add_pupils, desk_of, open_with }
import ../rules/chart { Chart }
import ../rules/fixtures { chart_of, desk_at }
import ../rules/pupil { Notes }
import ../rules/room { Room, Style }
import ../rules/roster { enroll }
import ../rules/school { Class }

with test_tabs

test "each broken need is listed, and has a line and a badge" {
  var chart =
    chart_of(:rows, ["Ann:chatty:with3 Bo:tall Cy:right_ear", "Di:chatty Ed:left Flo:front:tall"])
  chart.describe(3, "Cy", Notes {
    better_ear: :right,
    keep_from: [6],
    suitable_desks: [desk_at(0, 0)],
  })

  tab = open_with(chart)
  expect tab.texts(css(".needs h2")) == ["9 broken needs"]
  expect tab.texts(css(".needs li")) == [
    "Flo needs to be at the front.",
    "Cy’s weaker left ear is toward the board.",
    "Cy’s weaker left ear is toward Bo.",
    "Ed can’t see past Bo.",
    "Ed writes left-handed and bumps Di.",
    "Ann needs to sit with Cy.",
    "Cy needs a suitable desk.",
    "Ann and Di are both chatty.",
    "Cy and Flo should be kept apart.",
  ]
  for need in Need.all { expect tab.count(css(".plan [data-need={need.name}]")) == 2 }
}

test "a line joins the two pupils' heads, and goes when they're swapped" {
  tab = open_with(chart_of(:pairs, ["Ann:tall Bo:left", "Cy -"]))
  expect tab.attribute(css("g[data-need=sight] path:first-child"), "d") == "M118 356 L118 224"
  expect tab.attribute(css("g[data-need=elbows] path"), "d") == "M218 224 Q168 224 118 224"
  tab.click(desk_of("Ann"))
  tab.click(desk_of("Bo"))
  expect tab.count(css(".line")) == 0 and tab.texts(css(".needs h2")) == ["Every need is met"]
}

test "a weaker ear can have one line to the board, and another to a partner" {
  tab = open_with(chart_of(:pairs, ["Ann:left_ear Bo - - - -"]))
  expect tab.texts(css(".needs li"))
    == ["Ann’s weaker right ear is toward the board.", "Ann’s weaker right ear is toward Bo."]
  expect tab.attribute(css("g[data-need=partner_side] path"), "d") == "M118 224 Q116 192 218 224"
}

test "two partners who can't hear each other get a badge each, clear of all their others" {
  tab = open_with(chart_of(:pairs, ["Ann:left_ear:chatty Bo:right_ear:chatty:left:1 - - - -"]))
  badges = tab.bounding_boxes(css(".plan .need-badge"))
  ears = tab.bounding_boxes(css(".plan .need-badge[data-need=partner_side]"))
  expect ears.size == 2 and badges.size == 6
  for ear in ears {
    expect badges.count(other => (other.x - ear.x).hypot(other.y - ear.y) < ear.width) == 1
  }
}

test "pointing at a problem, or picking a pupil, fades the other lines" {
  tab = open_with(chart_of(:pairs, ["Ann:tall Bo:left", "Cy -"]))
  tab.hover(css(".needs li", text: "Cy can’t see past Ann."))
  expect tab.attribute(css(".line.faded"), "data-need") == "elbows"
  tab.click(desk_of("Bo"))
  expect tab.attribute(css(".line.faded"), "data-need") == "sight"
}

test "a pupil with no helper beside them has one badge, and a line to each" {
  tab = open_with(chart_of(:pairs, ["Ann:with4:with2:with3 -", "Bo Cy", "Dev Ed"]))
  expect tab.texts(css(".needs li")) == ["Ann needs to sit with Bo, Cy or Dev."]
  expect tab.count(css(".plan .need-badge")) == 1 and tab.count(css(".line path")) == 3
  for end in ["118 356", "218 356", "118 488"] {
    expect tab.count(css(".line path[d='M118 224 L{end}']")) == 1
  }

  for (name, faded) in [("Ann", 0), ("Dev", 0), ("Ed", 1), ("Empty desk", 1)] {
    tab.click(desk_of(name))
    expect tab.count(css(".line.faded")) == faded
    tab.press("escape")
  }
}

const repeat_badges = ".plan .need-badge.repeat"

// The names that have an old-partner badge anywhere within their card's padding.
fn names_under_badges(tab: BrowserTab) -> List<Text> {
  unit = tab.bounding_boxes(css(".desk-button"))[0].width / 100.0
  (names, badges) = (tab.texts(css(".moving .name")), tab.bounding_boxes(css(repeat_badges)))
  var covered = List<Text>()
  for i, card in tab.bounding_boxes(css(".moving .name")) {
    letters = BoundingBox {
      x: card.x + 4.0 * unit,
      y: card.y + 3.0 * unit,
      width: card.width - 8.0 * unit,
      height: card.height - 6.0 * unit,
    }

    if badges.any(badge => badge.overlaps(letters)) { covered.push(names[i]) }
  }

  covered
}

test "no badge hides an initial when a chart is brought back" {
  (style, pairings) = each((Style.fours, 18), (Style.sixes, 18), (Style.pairs, 6), (Style.rows, 8))
  tab = open_with(Class("Otters").chart)
  tab.resize(1366, 768)
  for control in ["Room", role(:button, style.label)] { tab.click(control) }
  add_pupils(tab, ["Muhammad A.", "Muhammad K.", "Christopher B.", "Christopher D."])
  add_pupils(tab, ["Ann", "Bo", "Cy", "Dev", "Eli", "Fay", "Gus", "Hal"])
  for control in ["Seating", "Start the next chart", "Remember and shuffle"] { tab.click(control) }
  for control in ["History", "Bring back Chart 1"] { tab.click(control) }

  expect tab.is_visible("0 new pairings out of {pairings}")
  for shown in [repeat_badges, "path.repeat", ".partners li"] {
    expect tab.count(css(shown)) == pairings
  }

  expect names_under_badges(tab) == []
}

test "every old pairing has a badge to itself, clear of names of one, two or three lines" {
  (style, name) = (each(Style.all), each("Maximiliana", "Christopher ", "Ann Christina Li"))
  var chart = Chart(Room { style, columns: 4, rows: 6 })
  enroll(edit chart, List.filled_by(24, n => "{name}{n}"))
  tab = open_with(chart, [chart])
  expect names_under_badges(tab) == []

  badges = tab.bounding_boxes(css(repeat_badges))
  expect badges.size == tab.count(css(".partners li"))
  expect badges.all(badge => badges.count(other => other.overlaps(badge)) == 1)
}

test "a name that fills its whole desk is drawn over the old-partner lines and badges" {
  chart = chart_of(:fours, ["{"Ann".repeat(50)} Bo", "Cy Di"])
  tab = open_with(chart, [chart])
  expect tab.count(css(".plan .repeat")) == 12
  expect tab.count(css(".moving ~ .repeat, .moving ~ * .repeat")) == 0
}
