// Earlier charts, and who was whose partner in them.
import json { Json }
import time
import ./chart { Chart }
import ./pupil { Pupil }
import ./room { Desk, Room }

// Where one pupil sat in an earlier chart.
pub data Seat { pupil_id: Int, desk: Desk }

// It keeps its own room, so moving the desks later doesn't change who sat together.
pub type EarlierChart {
  pub readonly title: Text,
  pub readonly ended: time.Date,
  pub readonly room: Room,
  pub readonly seats: List<Seat>,
}
  // Someone who was seated twice would have their partners counted twice.
  // allow(slow-guard): a room has at most 144 desks.
  claim every i, a in @seats {
    every j, b in @seats { i == j or (a.pupil_id != b.pupil_id and a.desk != b.desk) }
  }
  claim every seat in @seats { @room.has(seat.desk) }

pub EarlierChart is Json

// It's none for a pupil who wasn't in this chart.
pub fn EarlierChart.desk_of(self, pupil: Pupil) -> Desk? {
  claim every desk: Desk {
    (result == desk) == @seats.has(Seat { pupil_id: pupil.id, desk })
  }

  @seats.first_where(seat => seat.pupil_id == pupil.id)?.desk
}

// Whether the pupils with these two ids were partners, by the desks as they stood then.
pub spec fn EarlierChart.had_as_partners(self, a: Int, b: Int) -> Bool {
  any first in @seats {
    any second in @seats {
      first.pupil_id == a and second.pupil_id == b and @room.are_partners(first.desk, second.desk)
    }
  }
}

pub fn remember(chart: Chart, title: Str, ended: time.Date) -> EarlierChart {
  claim result.title == title and result.ended == ended and result.room == chart.room
  claim result.seats.size == chart.pupils.size and every i, pupil in chart.pupils {
    result.seats[i] == Seat { pupil_id: pupil.id, desk: pupil.desk }
  }

  claim every a: Int {
    every b: Int {
      result.had_as_partners(a, b) == any first in chart.pupils {
        any second in chart.pupils {
          first.id == a and second.id == b and chart.room.are_partners(first.desk, second.desk)
        }
      }
    }
  }

  seats = chart.pupils.map(pupil => Seat { pupil_id: pupil.id, desk: pupil.desk })
  EarlierChart { title, ended, room: chart.room, seats }
}

// Leaves out each seat that has no desk, or whose pupil or desk is in a seat before it.
pub fn salvaged(title: Str, ended: time.Date, room: Room, seats: [Seat]) -> EarlierChart {
  var kept = List<Seat>()
  for seat in seats {
    is_free = kept.all(other => other.pupil_id != seat.pupil_id and other.desk != seat.desk)
    if is_free and room.has(seat.desk) { kept.push(seat) }
  }

  EarlierChart { title, ended, room, seats: kept }
}

// How many earlier charts each two pupils were partners in.
pub type Partnerships { counts: Map<(Int, Int), Int> }

pub fn Partnerships.new(charts: [EarlierChart]) -> Partnerships {
  claim every a: Pupil {
    every b: Pupil {
      result.times(a, b) == charts.count(chart => chart.had_as_partners(a.id, b.id))
    }
  }

  var counts = Map<(Int, Int), Int>()
  for done, chart in charts {
    invariant every ids: (Int, Int) {
      (counts.get(ids) else 0) == charts[..done].count(it => it.had_as_partners(ids.0, ids.1))
    }

    count_partners(chart, edit counts)
  }

  Partnerships { counts }
}

fn count_partners(chart: EarlierChart, edit counts: Map<(Int, Int), Int>) {
  claim adds_one(old counts, counts, (x, y) => chart.had_as_partners(x, y))

  for i, a in chart.seats {
    invariant adds_one(old counts, counts, (x, y) => {
      chart.had_as_partners(x, y) and is_among(chart.seats[..i], x)
    })

    spec before = counts
    for j, b in chart.seats {
      invariant adds_one(before, counts, (x, y) => {
        chart.had_as_partners(x, y) and x == a.pupil_id and is_among(chart.seats[..j], y)
      })

      if chart.room.are_partners(a.desk, b.desk) {
        counts.get_or_insert((a.pupil_id, b.pupil_id), 0) += 1
      }
    }
  }
}

// Each count that `to` picks has gone up by one, and the others haven't changed.
spec fn adds_one(
  before: Map<(Int, Int), Int>,
  after: Map<(Int, Int), Int>,
  to: fn(Int, Int) -> Bool,
) -> Bool {
  every ids: (Int, Int) {
    (after.get(ids) else 0) == (before.get(ids) else 0) + Int(to(ids.0, ids.1))
  }
}

spec fn is_among(seats: [Seat], id: Int) -> Bool {
  any seat in seats { seat.pupil_id == id }
}

pub fn Partnerships.times(self, a: Pupil, b: Pupil) -> Int { @counts.get((a.id, b.id)) else 0 }

// Two partners in the present chart, and how many times they've been partners before.
pub data Pair { first: Pupil, second: Pupil, times: Int }

// A pair's first pupil is the one who comes first in the class list.
pub spec fn Partnerships.has_pair(self, chart: Chart, pair: Pair) -> Bool {
  chart.room.are_partners(pair.first.desk, pair.second.desk)
    and pair.times == @times(pair.first, pair.second)
    and any i, first in chart.pupils {
      first == pair.first and chart.pupils[i + 1..].has(pair.second)
    }
}

pub fn Partnerships.pairs(self, chart: Chart) -> List<Pair> {
  claim every pair: Pair { result.count_of(pair) == Int(@has_pair(chart, pair)) }

  var found = List<Pair>()
  for i, first in chart.pupils {
    invariant every pair: Pair {
      found.count_of(pair) == Int(@has_pair(chart, pair) and chart.pupils[..i].has(pair.first))
    }

    later = chart.pupils[i + 1..]
    for j, second in later {
      invariant every pair: Pair {
        is_done =
          chart.pupils[..i].has(pair.first) or (pair.first == first and later[..j].has(pair.second))
        found.count_of(pair) == Int(@has_pair(chart, pair) and is_done)
      }

      if chart.room.are_partners(first.desk, second.desk) {
        found.push(Pair { first, second, times: @times(first, second) })
      }
    }
  }

  found
}

pub fn Partnerships.repeats(self, chart: Chart) -> List<Pair> {
  claim every pair: Pair {
    result.count_of(pair) == Int(@has_pair(chart, pair) and pair.times > 0)
  }

  @pairs(chart).filter(pair => pair.times > 0)
}

// Two pupils agree on how often they've sat together, and nobody has been their own partner.
pub proof fn partnerships_are_mutual(charts: [EarlierChart], a: Pupil, b: Pupil) {
  claim Partnerships(charts).times(a, b) == Partnerships(charts).times(b, a)
  claim Partnerships(charts).times(a, a) == 0
}
