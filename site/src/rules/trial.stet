// A scratch copy of a chart, on which thousands of swaps can be tried quickly, since each desk
// knows the few others that matter to it. It can only propose moves, which the Chart makes.
import ./chart { Chart }
import ./history { Partnerships }
import ./needs { Need, Outlook, Relation }
import ./pupil { Pupil }
import ./room { Desk, Room }

// What each drawback weighs, for each pupil.
const old_partner_weight = 15
const row_weight = 10

// Broken needs matter most. Next come the pupils who are alone, or the search would avoid old
// partners by giving pupils none. The drawbacks only decide between charts that tie on both.
pub data Cost { broken: Int = 0, alone: Int = 0, drawbacks: Int = 0 }
pub Cost is Ordered

type Link { seat: Size, relation: Relation, is_partner: Bool }

// `watchers` are the seats whose cost depends on who sits here, including this one.
type Seat { outlook: Outlook, tier: Int, links: List<Link>, watchers: List<Size>, pupil: Size? }

// A seat is known by its position in `desks`.
pub type Trial {
  pub readonly desks: List<Desk>,
  pub readonly unpinned: List<Size>,
  seats: List<Seat>,
  pupils: List<Pupil>,
  times_together: List<List<Int>>,
}

pub fn Trial.new(chart: Chart, past: Partnerships) -> Trial {
  desks = chart.room.desks()
  var seats = List<Seat>(), unpinned = List<Size>()
  for seat, desk in desks {
    if not chart.is_pinned(desk) { unpinned.push(seat) }
    seats.push(Seat {
      outlook: needs.outlook(chart.room, desk),
      tier: chart.room.tier(desk),
      links: links_from(chart.room, desk, desks),
      watchers: [seat],
      pupil: chart.pupils.find_where(pupil => pupil.desk == desk),
    })
  }

  for seat in 0..seats.size {
    for link in copy seats[seat].links { seats[link.seat].watchers.push(seat) }
  }

  times_together = chart.pupils.map(a => chart.pupils.map(b => past.times(a, b)))
  Trial { desks, unpinned, seats, pupils: chart.pupils, times_together }
}

fn links_from(room: Room, desk: Desk, desks: [Desk]) -> List<Link> {
  var links = List<Link>()
  for seat, other in desks {
    relation = needs.relation(room, desk, other)
    if relation.contact is none and not relation.is_diagonal and relation.rows_ahead is none {
      continue
    }

    links.push(Link { seat, relation, is_partner: room.are_partners(desk, other) })
  }

  links
}

pub fn Trial.is_taken(self, seat: Size) -> Bool { @seats[seat].pupil is not none }

// The position of a seat's pupil in the chart's list.
pub fn Trial.occupant(self, seat: Size) -> Size? { @seats[seat].pupil }

pub fn Trial.joined_to(self, seat: Size) -> List<Size> {
  @seats[seat].links.filter(link => link.is_partner).map(link => link.seat)
}

// The drawback, for both of them, of joining the two pupils who've been partners most often.
pub fn Trial.stalest_pairing(self) -> Int {
  2 * old_partner_weight * (@times_together.filter_map(times => times.max()).max() else 0)
}

pub fn Trial.swap(edit self, a: Size, b: Size) {
  (@seats[a].pupil, @seats[b].pupil) = (@seats[b].pupil, @seats[a].pupil)
}

// What a swap would add to the chart's cost. The seats are left as they were.
pub fn Trial.effect_of_swap(edit self, a: Size, b: Size) -> Cost {
  before = @cost_around(a, b)
  @swap(a, b)
  after = @cost_around(a, b)
  @swap(a, b)
  Cost {
    broken: after.broken - before.broken,
    alone: after.alone - before.alone,
    drawbacks: after.drawbacks - before.drawbacks,
  }
}

fn Trial.cost_around(self, a: Size, b: Size) -> Cost {
  var cost = Cost {}
  for seat in @seats[a].watchers { @add_cost(seat, a, b, edit cost) }
  for seat in @seats[b].watchers {
    if not @seats[a].watchers.has(seat) { @add_cost(seat, a, b, edit cost) }
  }

  cost
}

// Adds a seat's cost, leaving out the needs that can't depend on who is at `a` and `b`.
fn Trial.add_cost(self, at: Size, a: Size, b: Size, edit cost: Cost) {
  seat = @seats[at]
  index = seat.pupil else return
  pupil = @pupils[index]
  is_swapped = at == a or at == b

  // A pupil can gain or lose a helper without moving.
  if is_swapped or not pupil.notes.helpers.is_empty() {
    is_helped = @is_helped(seat, pupil)
    cost.broken += Need.all.count(need => need.is_broken_at(pupil.notes, seat.outlook, is_helped))
  }

  cost.drawbacks += row_weight * seat.tier

  hears_partner = pupil.notes.better_ear is some(ear)
    and seat.links.any(link => link.relation.ear == ear and @is_taken(link.seat))
  var is_alone = true
  for link in seat.links {
    other = @seats[link.seat].pupil else continue

    // A partner at the weaker ear can become a problem without moving, if the other one leaves.
    is_affected = is_swapped
      or link.seat == a
      or link.seat == b
      or needs.is_weaker_side(pupil.notes, link.relation.ear)
    if is_affected {
      cost.broken += Need.all.count(
        need => need.is_broken_by(pupil, @pupils[other], link.relation, hears_partner)
      )
    }

    if link.is_partner {
      is_alone = false
      cost.drawbacks += old_partner_weight * @times_together[index][other]
    }
  }

  if is_alone { cost.alone += 1 }
}

fn Trial.is_helped(self, seat: Seat, pupil: Pupil) -> Bool {
  not pupil.notes.helpers.is_empty() and seat.links.any(link => {
    link.is_partner
      and @occupant(link.seat) is some(other)
      and pupil.notes.helpers.has(@pupils[other].id)
  })
}
