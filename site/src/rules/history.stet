// Earlier charts, and who was whose partner in them.
import time
import ./chart { Chart }
import ./pupil { Pupil }
import ./room { Desk, Room }

pub data Seat { pupil_id: Int, desk: Desk }

// It keeps its own room, so moving the desks later doesn't change who sat together.
pub data EarlierChart { title: Text, ended: time.Date, room: Room, seats: List<Seat> }

pub fn remember(chart: Chart, title: Str, ended: time.Date) -> EarlierChart {
  seats = chart.pupils.map(pupil => Seat { pupil_id: pupil.id, desk: pupil.desk })
  EarlierChart { title, ended, room: chart.room, seats }
}

// How many earlier charts each two pupils were partners in.
pub type Partnerships { counts: Map<(Int, Int), Int> }

pub fn Partnerships.new(charts: [EarlierChart]) -> Partnerships {
  var counts = Map<(Int, Int), Int>()
  for chart in charts {
    for a in chart.seats {
      for b in chart.seats {
        if chart.room.are_partners(a.desk, b.desk) {
          counts.get_or_insert((a.pupil_id, b.pupil_id), 0) += 1
        }
      }
    }
  }

  Partnerships { counts }
}

pub fn Partnerships.times(self, a: Pupil, b: Pupil) -> Int { @counts.get((a.id, b.id)) else 0 }

// Two partners in the present chart, and how many times they've been partners before.
pub data Pair { first: Pupil, second: Pupil, times: Int }

pub fn Partnerships.pairs(self, chart: Chart) -> List<Pair> {
  var found = List<Pair>()
  for i, first in chart.pupils {
    for second in chart.pupils[i + 1..] {
      if chart.room.are_partners(first.desk, second.desk) {
        found.push(Pair { first, second, times: @times(first, second) })
      }
    }
  }

  found
}

pub fn Partnerships.repeats(self, chart: Chart) -> List<Pair> {
  @pairs(chart).filter(pair => pair.times > 0)
}
