import test_tabs { BoundingBox, BrowserTab, css, role }
import ../driver { add_pupils, open_with }
import ../rules/chart { Chart }
import ../rules/fixtures { chart_of }
import ../rules/room { Room, Style }
import ../rules/roster { enroll }
import ../rules/school { Class }

with test_tabs

const repeat_badges = ".plan .need-badge.repeat"

// The names that have an old-partner badge anywhere within their card's padding.
fn names_under_badges(tab: BrowserTab) -> List<Text> {
  unit = tab.bounding_boxes(css(".desk-button"))[0].width / 100.0
  (names, badges) = (tab.texts(css(".moving .name")), tab.bounding_boxes(css(repeat_badges)))
  var covered = List<Text>()
  for i, card in tab.bounding_boxes(css(".moving .name")) {
    letters = BoundingBox {
      x: card.x + 4.0 * unit,
      y: card.y + 3.0 * unit,
      width: card.width - 8.0 * unit,
      height: card.height - 6.0 * unit,
    }

    if badges.any(badge => badge.overlaps(letters)) { covered.push(names[i]) }
  }

  covered
}

test "no badge hides an initial when a chart is brought back" {
  (style, pairings) = each((Style.fours, 18), (Style.sixes, 18), (Style.pairs, 6), (Style.rows, 8))
  tab = open_with(Class("Otters").chart)
  tab.resize(1366, 768)
  for control in ["Room", role(:button, style.label)] { tab.click(control) }
  add_pupils(tab, ["Muhammad A.", "Muhammad K.", "Christopher B.", "Christopher D."])
  add_pupils(tab, ["Ann", "Bo", "Cy", "Dev", "Eli", "Fay", "Gus", "Hal"])
  for control in ["Seating", "Start the next chart", "Remember and shuffle"] { tab.click(control) }
  for control in ["History", "Bring back Chart 1"] { tab.click(control) }

  expect tab.is_visible("0 new pairings out of {pairings}")
  for shown in [repeat_badges, "path.repeat", ".partners li"] {
    expect tab.count(css(shown)) == pairings
  }

  expect names_under_badges(tab) == []
}

test "every old pairing has a badge to itself, clear of names of one, two or three lines" {
  (style, name) = (each(Style.all), each("Maximiliana", "Christopher ", "Ann Christina Li"))
  var chart = Chart(Room { style, columns: 4, rows: 6 })
  enroll(edit chart, List.filled_by(24, n => "{name}{n}"))
  tab = open_with(chart, [chart])
  expect names_under_badges(tab) == []

  badges = tab.bounding_boxes(css(repeat_badges))
  expect badges.size == tab.count(css(".partners li"))
  expect badges.all(badge => badges.count(other => other.overlaps(badge)) == 1)
}

test "a name that fills its whole desk is drawn over the old-partner lines and badges" {
  chart = chart_of(:fours, ["{"Ann".repeat(50)} Bo", "Cy Di"])
  tab = open_with(chart, [chart])
  expect tab.count(css(".plan .repeat")) == 12
  expect tab.count(css(".moving ~ .repeat, .moving ~ * .repeat")) == 0
}
