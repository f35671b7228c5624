// The class that a first visit opens with. Its chart has a few things wrong, to show how they look.
import time
import ./chart { Chart }
import ./history { EarlierChart }
import ./pupil { Notes }
import ./school { Class }

pub const sample_name = "Sample class"

// They're seated in this order, six to a row.
const pupils: List<(Text, Notes)> = [
  ("Amara", Notes { needs_front: true, remark: "New glasses are on order." }),
  ("Ben", Notes {}),
  ("Chloe", Notes { height: :short }),
  ("Dev", Notes {}),
  ("Elif", Notes { is_left_handed: true }),
  ("Finn", Notes { better_ear: :right }),
  ("Grace", Notes { is_chatty: true }),
  ("Hugo", Notes { is_chatty: true }),
  ("Isla", Notes {}),
  ("Jonah", Notes { height: :tall }),
  ("Keiko", Notes {}),
  ("Leo", Notes {}),
  ("Maya", Notes {}),
  ("Noor", Notes {}),
  ("Oscar", Notes { is_chatty: true }),
  ("Priya", Notes { height: :short }),
  ("Quinn", Notes {}),
  ("Rosa", Notes {}),
  ("Sam", Notes { height: :tall, keep_from: [10] }),
  ("Tariq", Notes { is_left_handed: true }),
  ("Uma", Notes { height: :tall }),
  ("Victor", Notes { is_chatty: true }),
  ("Wren", Notes {}),
  ("Yusuf", Notes { height: :tall }),
]

pub fn sample_class() -> Class {
  var sample = Class(sample_name)
  for (name, notes) in pupils {
    id = sample.chart.add(name) catch _ { panic("the sample room has a desk for everyone") }
    sample.chart.describe(id, name, notes) catch _ { panic("the sample has no helpers") }
  }

  sample.earlier = [
    earlier(sample.chart, "Start of term", "2026-10-23", moved: 24, stride: 2),
    earlier(sample.chart, "After half term", "2026-12-18", moved: 22, stride: 6),
  ]
  sample
}

// Makes up an earlier chart, by passing every second one of the first pupils along the rows.
fn earlier(chart: Chart, title: Str, ended: Str, moved: Int, stride: Int) -> EarlierChart {
  var mixed = chart
  desks = chart.room.desks()
  for seat in 1..moved - stride by 2 { mixed.swap(desks[seat], desks[seat + stride]) }

  history.remember(mixed, title, time.Date.parse(ended) else panic("the sample's dates are valid"))
}
