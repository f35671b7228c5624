import test_tabs { css }
import ../driver { desk_of, open_with }
import ../rules/fixtures { chart_of, desk_at }
import ../rules/needs { Need }
import ../rules/pupil { Notes }

with test_tabs

test "each broken need is listed, and has a line and a badge" {
  var chart =
    chart_of(:rows, ["Ann:chatty:with3 Bo:tall Cy:right_ear", "Di:chatty Ed:left Flo:front:tall"])
  chart.describe(3, "Cy", Notes {
    better_ear: :right,
    keep_from: [6],
    suitable_desks: [desk_at(0, 0)],
  })

  tab = open_with(chart)
  expect tab.texts(css(".needs h2")) == ["9 broken needs"]
  expect tab.texts(css(".needs li")) == [
    "Flo needs to be at the front.",
    "Cy’s weaker left ear is toward the board.",
    "Cy’s weaker left ear is toward Bo.",
    "Ed can’t see past Bo.",
    "Ed writes left-handed and bumps Di.",
    "Ann needs to sit with Cy.",
    "Cy needs a suitable desk.",
    "Ann and Di are both chatty.",
    "Cy and Flo should be kept apart.",
  ]
  for need in Need.all { expect tab.count(css(".plan [data-need={need.name}]")) == 2 }
}

test "a line joins the two pupils' heads, and goes when they're swapped" {
  tab = open_with(chart_of(:pairs, ["Ann:tall Bo:left", "Cy -"]))
  expect tab.attribute(css("g[data-need=sight] path:first-child"), "d") == "M118 356 L118 224"
  expect tab.attribute(css("g[data-need=elbows] path"), "d") == "M218 224 Q168 224 118 224"
  tab.click(desk_of("Ann"))
  tab.click(desk_of("Bo"))
  expect tab.count(css(".line")) == 0 and tab.texts(css(".needs h2")) == ["Every need is met"]
}

test "a weaker ear can have one line to the board, and another to a partner" {
  tab = open_with(chart_of(:pairs, ["Ann:left_ear Bo - - - -"]))
  expect tab.texts(css(".needs li"))
    == ["Ann’s weaker right ear is toward the board.", "Ann’s weaker right ear is toward Bo."]
  expect tab.attribute(css("g[data-need=partner_side] path"), "d") == "M118 224 Q116 192 218 224"
}

test "two partners who can't hear each other get a badge each, clear of all their others" {
  tab = open_with(chart_of(:pairs, ["Ann:left_ear:chatty Bo:right_ear:chatty:left:1 - - - -"]))
  badges = tab.bounding_boxes(css(".plan .need-badge"))
  ears = tab.bounding_boxes(css(".plan .need-badge[data-need=partner_side]"))
  expect ears.size == 2 and badges.size == 6
  for ear in ears {
    expect badges.count(other => (other.x - ear.x).hypot(other.y - ear.y) < ear.width) == 1
  }
}

test "pointing at a problem, or picking a pupil, fades the other lines" {
  tab = open_with(chart_of(:pairs, ["Ann:tall Bo:left", "Cy -"]))
  tab.hover(css(".needs li", text: "Cy can’t see past Ann."))
  expect tab.attribute(css(".line.faded"), "data-need") == "elbows"
  tab.click(desk_of("Bo"))
  expect tab.attribute(css(".line.faded"), "data-need") == "sight"
}

test "a pupil with no helper beside them has one badge, and a line to each" {
  tab = open_with(chart_of(:pairs, ["Ann:with4:with2:with3 -", "Bo Cy", "Dev Ed"]))
  expect tab.texts(css(".needs li")) == ["Ann needs to sit with Bo, Cy or Dev."]
  expect tab.count(css(".plan .need-badge")) == 1 and tab.count(css(".line path")) == 3
  for end in ["118 356", "218 356", "118 488"] {
    expect tab.count(css(".line path[d='M118 224 L{end}']")) == 1
  }

  for (name, faded) in [("Ann", 0), ("Dev", 0), ("Ed", 1), ("Empty desk", 1)] {
    tab.click(desk_of(name))
    expect tab.count(css(".line.faded")) == faded
    tab.press("escape")
  }
}
