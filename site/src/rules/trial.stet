// A scratch copy of a chart, on which thousands of swaps can be tried quickly, since each desk
// knows the few others that matter to it. It can only propose moves, which the Chart makes.
import ./chart { Chart }
import ./history { Partnerships }
import ./needs { Need, Outlook, Relation }
import ./pupil { Pupil }
import ./room { Desk, Room }

// What each drawback weighs, for each pupil.
const old_partner_weight = 15
const row_weight = 10

// Each of these only decides between charts that tie on those before it.
pub data Cost {
  // The broken needs that protected pupils have beyond those they began with, kind by kind.
  setbacks: Int = 0,
  // The broken needs that are protected, and then all of them.
  protected: Int = 0,
  broken: Int = 0,
  // Without this, the search would avoid old partners by giving pupils none.
  alone: Int = 0,
  drawbacks: Int = 0,
}

pub Cost is Ordered

pub fn Cost.plus(self, other: Cost) -> Cost {
  Cost {
    setbacks: @setbacks + other.setbacks,
    protected: @protected + other.protected,
    broken: @broken + other.broken,
    alone: @alone + other.alone,
    drawbacks: @drawbacks + other.drawbacks,
  }
}

fn Cost.minus(self, other: Cost) -> Cost {
  Cost {
    setbacks: @setbacks - other.setbacks,
    protected: @protected - other.protected,
    broken: @broken - other.broken,
    alone: @alone - other.alone,
    drawbacks: @drawbacks - other.drawbacks,
  }
}

// How many of a pupil's own needs are broken, for each kind. `counted_by_others` is how many of
// those are shared with another protected pupil, and put down to them.
type Tally { by_kind: [Int; Need.all.size], counted_by_others: Int }

type Link { station: Size, relation: Relation, is_partner: Bool }

// A desk, with what it's like to sit there and who does. `watchers` are the stations whose cost
// depends on who sits here, including this one.
type Station { outlook: Outlook, tier: Int, links: List<Link>, watchers: List<Size>, pupil: Size? }

// A station is known by its position in `desks`.
pub type Trial {
  pub readonly desks: List<Desk>,
  pub readonly unpinned: List<Size>,
  stations: List<Station>,
  pupils: List<Pupil>,
  times_together: List<List<Int>>,
  concerns: List<List<Need>>,
  first_tallies: List<Tally> = [],
}

pub fn Trial.new(chart: Chart, past: Partnerships) -> Trial {
  desks = chart.room.desks()
  var stations = List<Station>(), unpinned = List<Size>()
  for station, desk in desks {
    if not chart.is_pinned(desk) { unpinned.push(station) }
    stations.push(Station {
      outlook: needs.outlook(chart.room, desk),
      tier: chart.room.tier(desk),
      links: links_from(chart.room, desk, desks),
      watchers: [station],
      pupil: chart.pupils.find_where(pupil => pupil.desk == desk),
    })
  }

  for station in 0..stations.size {
    for link in copy stations[station].links { stations[link.station].watchers.push(station) }
  }

  times_together = chart.pupils.map(a => chart.pupils.map(b => past.times(a, b)))
  concerns = chart.pupils.map(pupil => Need.all.filter(need => can_be_troubled(chart, pupil, need)))
  var trial = Trial { desks, unpinned, stations, pupils: chart.pupils, times_together, concerns }
  trial.first_tallies = List.filled_by(chart.pupils.size, index => {
    at = desks.find(chart.pupils[index].desk) else panic("every pupil has a desk")
    trial.tally(trial.stations[at], index)
  })

  trial
}

// Whether a classmate could break this need of a pupil's. Most can't be, so a tally skips them.
fn can_be_troubled(chart: Chart, pupil: Pupil, need: Need) -> Bool {
  match need {
    :partner_side => pupil.notes.better_ear is not none
    :sight => pupil.notes.height != :tall
    :elbows => pupil.notes.is_left_handed
    :quiet => pupil.notes.is_chatty
    :distance => chart.pupils.any(other => pupil.is_kept_from(other))
    :front | :hearing | :helper | :desk => false
  }
}

fn links_from(room: Room, desk: Desk, desks: [Desk]) -> List<Link> {
  var links = List<Link>()
  for station, other in desks {
    relation = needs.relation(room, desk, other)
    if relation.contact is none and not relation.is_diagonal and relation.rows_ahead is none {
      continue
    }

    links.push(Link { station, relation, is_partner: room.are_partners(desk, other) })
  }

  links
}

pub fn Trial.is_taken(self, station: Size) -> Bool { @stations[station].pupil is not none }

// The position of a station's pupil in the chart's list.
pub fn Trial.occupant(self, station: Size) -> Size? { @stations[station].pupil }

pub fn Trial.joined_to(self, station: Size) -> List<Size> {
  @stations[station].links.filter(link => link.is_partner).map(link => link.station)
}

// The drawback, for both of them, of joining the two pupils who've been partners most often.
pub fn Trial.stalest_pairing(self) -> Int {
  2 * old_partner_weight * (@times_together.filter_map(times => times.max()).max() else 0)
}

pub fn Trial.protects_anyone(self) -> Bool { @pupils.any(pupil => pupil.notes.is_protected) }

pub fn Trial.swap(edit self, a: Size, b: Size) {
  (@stations[a].pupil, @stations[b].pupil) = (@stations[b].pupil, @stations[a].pupil)
}

// What a swap would add to the chart's cost. The stations are left as they were.
pub fn Trial.effect_of_swap(edit self, a: Size, b: Size) -> Cost {
  before = @cost_around(a, b)
  @swap(a, b)
  after = @cost_around(a, b)
  @swap(a, b)
  after.minus(before)
}

fn Trial.cost_around(self, a: Size, b: Size) -> Cost {
  var cost = Cost {}
  for station in @stations[a].watchers { @add_cost(station, a, b, edit cost) }
  for station in @stations[b].watchers {
    if not @stations[a].watchers.has(station) { @add_cost(station, a, b, edit cost) }
  }

  cost
}

// Adds a station's cost. This counts needs for the total, where only the change matters. So it
// leaves out those that can't depend on who is at `a` and `b`, which is what makes it quick, and
// counts a shared need for just one of its pupils.
fn Trial.add_cost(self, at: Size, a: Size, b: Size, edit cost: Cost) {
  station = @stations[at]
  index = station.pupil else return
  pupil = @pupils[index]
  is_swapped = at == a or at == b

  // A pupil can gain or lose a helper without moving.
  if is_swapped or not pupil.notes.helpers.is_empty() {
    is_helped = @is_helped(station, pupil)
    cost.broken += Need.all.count(
      need => need.is_broken_at(pupil.notes, station.outlook, is_helped)
    )
  }

  cost.drawbacks += row_weight * station.tier

  hears_partner = @hears_partner(station, pupil)
  var is_alone = true
  for link in station.links {
    other = @stations[link.station].pupil else continue

    // A partner at the weaker ear can become a problem without moving, if the other one leaves.
    is_affected = is_swapped
      or link.station == a
      or link.station == b
      or needs.is_weaker_side(pupil.notes, link.relation.ear)
    if is_affected {
      cost.broken += Need.all.count(
        need => need.is_broken_by(pupil, @pupils[other], link.relation, hears_partner)
      )
    }

    if link.is_partner {
      is_alone = false
      cost.drawbacks += old_partner_weight * @times_together[index][other]
    }
  }

  if is_alone { cost.alone += 1 }
  if pupil.notes.is_protected { @add_protection(station, index, edit cost) }
}

fn Trial.add_protection(self, station: Station, index: Size, edit cost: Cost) {
  tally = @tally(station, index)
  cost.protected += tally.by_kind.sum() - tally.counted_by_others
  for kind, count in tally.by_kind {
    cost.setbacks += max(count - @first_tallies[index].by_kind[kind], 0)
  }
}

// This counts needs for protection, where `add_cost`'s count won't do. A setback goes by how many
// of each kind a pupil has in all, so none can be left out, and a shared need counts for both of
// its pupils. That's slower, so a swap only does it for those who are protected.
fn Trial.tally(self, station: Station, index: Size) -> Tally {
  pupil = @pupils[index]
  var by_kind = [0; Need.all.size], counted_by_others = 0
  (is_helped, hears_partner) = (@is_helped(station, pupil), @hears_partner(station, pupil))
  for need in Need.all {
    if need.is_broken_at(pupil.notes, station.outlook, is_helped) { by_kind[Int(need)] += 1 }
  }

  for link in station.links {
    other = @pupils[@occupant(link.station) else continue]
    for need in @concerns[index] {
      if need.is_broken_by(pupil, other, link.relation, hears_partner) {
        by_kind[Int(need)] += 1
      } else if need.is_shared()
          and need.is_broken_by(other, pupil, link.relation, hears_partner: false) {
        // It's put down to the other pupil. No shared need depends on whom they can hear.
        by_kind[Int(need)] += 1
        if other.notes.is_protected { counted_by_others += 1 }
      }
    }
  }

  Tally { by_kind, counted_by_others }
}

fn Trial.hears_partner(self, station: Station, pupil: Pupil) -> Bool {
  pupil.notes.better_ear is some(ear)
    and station.links.any(link => link.relation.ear == ear and @is_taken(link.station))
}

fn Trial.is_helped(self, station: Station, pupil: Pupil) -> Bool {
  not pupil.notes.helpers.is_empty() and station.links.any(link => {
    link.is_partner
      and @occupant(link.station) is some(other)
      and pupil.notes.helpers.has(@pupils[other].id)
  })
}
