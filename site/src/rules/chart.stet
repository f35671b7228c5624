// A seating chart. Pupils can only be moved by the functions here, so their claims cover every way
// that the page has of moving someone.
import json { Json }
import ./history { EarlierChart }
import ./pupil { Notes, Pupil, free_desks }
import ./reseating { are_seated_as, can_stay, seat_newcomers, would_move }
import ./room { Desk, Room, stand_alike }

pub type Chart { pub readonly room: Room, pub readonly pupils: List<Pupil>, next_id: Int }
  // Every pupil has a desk that's really there, and has it to themselves.
  claim every pupil in @pupils { @room.has(pupil.desk) }
  // allow(slow-guard): a room has at most 144 desks.
  claim every i, a in @pupils {
    every j, b in @pupils { i == j or a.desk != b.desk }
  }
  // An id is never used twice, so a newcomer can't inherit the partners of someone who has left.
  claim every pupil in @pupils { pupil.id < @next_id }
  // allow(slow-guard): a room has at most 144 desks.
  claim every i, a in @pupils {
    every j, b in @pupils { i == j or a.id != b.id }
  }

pub Chart is Json

// Why the room can't be changed, or can't take another pupil. It names the first who's pinned.
pub type RoomRefusal = too_few_desks | pinned(name: Text)

// Why an earlier chart can't be brought back. It names everyone who'd have to be unpinned.
pub type BringBackRefusal = too_few_desks | pinned(names: List<Text>)

// The names of two pupils who would have to sit together, and also be kept apart.
pub data Clash { name: Text, other: Text }

pub fn Chart.new(room: Room) -> Chart { Chart { room, pupils: [], next_id: 1 } }

pub fn Chart.pupil(self, id: Int) -> read Pupil? { @pupils.first_where(pupil => pupil.id == id) }

pub fn Chart.pupil_at(self, desk: Desk) -> read Pupil? {
  @pupils.first_where(pupil => pupil.desk == desk)
}

// They're in the order that they joined the class.
pub fn Chart.helpers_of(self, pupil: Pupil) -> List<Pupil> {
  @pupils.filter(other => pupil.notes.helpers.has(other.id))
}

pub fn Chart.is_pinned(self, desk: Desk) -> Bool {
  @pupils.any(pupil => pupil.desk == desk and pupil.is_pinned)
}

// Whether this id has been given out, even to someone who has since left.
pub fn Chart.has_used(self, id: Int) -> Bool { id < @next_id }

// Nobody has come or gone, and no id has been freed.
pub spec fn keeps_roll(before: Chart, after: Chart) -> Bool {
  after.pupils.size == before.pupils.size and after.next_id == before.next_id
}

// The same pupils are there with the same notes, and those who are pinned haven't moved.
pub spec fn keeps_pins(before: Chart, after: Chart) -> Bool {
  keeps_roll(before, after) and every i, pupil in before.pupils {
    after.pupils[i] == Pupil { ..pupil, desk: after.pupils[i].desk }
      and (not pupil.is_pinned or after.pupils[i].desk == pupil.desk)
  }
}

pub fn Chart.can_swap(self, a: Desk, b: Desk) -> Bool {
  @room.has(a) and @room.has(b) and not @is_pinned(a) and not @is_pinned(b)
}

// Exchanges whoever is at two desks, either of which may be empty.
pub fn Chart.swap(edit self, a: Desk, b: Desk) {
  claim keeps_pins(old self, self) and @room == old @room
  claim if not old @can_swap(a, b) { identical(self, old self) }
  claim if old @can_swap(a, b) {
    every i, pupil in old @pupils {
      @pupils[i].desk == if pupil.desk == a { b } else if pupil.desk == b { a } else { pupil.desk }
    }
  }

  if not @can_swap(a, b) { return }
  for edit pupil in @pupils {
    if pupil.desk == a { pupil.desk = b } else if pupil.desk == b { pupil.desk = a }
  }
}

pub fn Chart.swapped(self, a: Desk, b: Desk) -> Chart {
  var chart = self
  chart.swap(a, b)
  chart
}

pub fn Chart.set_pinned(edit self, id: Int, is_pinned: Bool) {
  claim keeps_roll(old self, self) and @room == old @room
  claim every i, pupil in old @pupils {
    @pupils[i] == if pupil.id == id { Pupil { ..pupil, is_pinned } } else { pupil }
  }

  for edit pupil in @pupils {
    if pupil.id == id { pupil.is_pinned = is_pinned }
  }
}

// Seats a new pupil at the first free desk, and returns their id.
pub fn Chart.add(edit self, name: Str) -> Int {
  claim every i, pupil in old @pupils { @pupils.get(i) == pupil }
  claim succeeds == (old @pupils.size < @room.desks().size)
  claim if fails { identical(self, old self) }
  claim if succeeds {
    desk = @pupils[old @pupils.size].desk
    @pupils == old @pupils + [Pupil { id: result, name, notes: Notes {}, desk }]
      and @room == old @room
  }

  claim if succeeds { not (old self).has_used(result) and @has_used(result) }

  desk = free_desks(@room, @pupils).first() else fail RoomRefusal.too_few_desks
  @pupils.push(Pupil { id: @next_id, name, notes: Notes {}, desk })
  @next_id += 1
  proof everyone_fits(self)
  @next_id - 1
}

// Nothing about a pupil has changed, except perhaps whether they're kept from the one with this id.
pub spec fn is_same_apart_from(id: Int, before: Pupil, after: Pupil) -> Bool {
  after == Pupil { ..before, notes: Notes { ..before.notes, keep_from: after.notes.keep_from } }
    and every other: Int {
      other == id or after.notes.keep_from.has(other) == before.notes.keep_from.has(other)
    }
}

// The pupil with this id has this name and these notes, and is avoided by just those whom they
// avoid. Nothing else has changed.
pub spec fn is_described(id: Int, name: Str, notes: Notes, before: Chart, after: Chart) -> Bool {
  keeps_roll(before, after) and after.room == before.room and every i, pupil in before.pupils {
    if pupil.id == id {
      after.pupils[i] == Pupil { ..pupil, name, notes }
    } else {
      is_same_apart_from(id, pupil, after.pupils[i])
        and after.pupils[i].notes.keep_from.has(id) == notes.keep_from.has(pupil.id)
    }
  }
}

// These notes would keep the pupil with this id apart from a helper, or from someone they help.
pub spec fn would_clash(chart: Chart, id: Int, notes: Notes) -> Bool {
  any other in chart.pupils {
    notes.keep_from.has(other.id) and (notes.helpers.has(other.id) or other.notes.helpers.has(id))
  }
}

// Nobody is kept apart from their own helper, by the notes of either.
pub spec fn helpers_are_welcome(chart: Chart) -> Bool {
  every pupil in chart.pupils {
    every other in chart.pupils {
      if pupil.notes.helpers.has(other.id) {
        not pupil.notes.keep_from.has(other.id) and not other.notes.keep_from.has(pupil.id)
      }
    }
  }
}

// Keeping two pupils apart goes both ways, so the others' notes are brought into line.
pub fn Chart.describe(edit self, id: Int, name: Str, notes: Notes) {
  claim if fails {
    identical(self, old self)
  } else {
    is_described(id, name, notes, old self, self)
  }

  claim fails == would_clash(old self, id, notes)
  claim if helpers_are_welcome(old self) { helpers_are_welcome(self) }

  for other in @pupils {
    are_together = notes.helpers.has(other.id) or other.notes.helpers.has(id)
    if are_together and notes.keep_from.has(other.id) { fail Clash { name, other: other.name } }
  }

  for edit pupil in @pupils {
    if pupil.id == id {
      pupil.name = name
      pupil.notes = notes
    } else if not notes.keep_from.has(pupil.id) {
      pupil.notes.keep_from.retain(other => other != id)
    } else if not pupil.notes.keep_from.has(id) {
      pupil.notes.keep_from.push(id)
    }
  }
}

// Gives each pupil the notes at their position. Unlike `describe`, this checks none against
// another, so it's only for mending a backup.
pub fn Chart.replace_notes(edit self, notes: [Notes]) {
  proved require notes.size == @pupils.size
  claim keeps_roll(old self, self) and @room == old @room
  claim every i, pupil in old @pupils { @pupils[i] == Pupil { ..pupil, notes: notes[i] } }

  for i in 0..@pupils.size { @pupils[i].notes = notes[i] }
}

// The one with this id is off both of a pupil's lists, and nothing else about them has changed.
pub spec fn has_forgotten(id: Int, before: Pupil, after: Pupil) -> Bool {
  Notes { keep_from, helpers, .. } = after.notes
  after == Pupil { ..before, notes: Notes { ..before.notes, keep_from, helpers } }
    and every other: Int {
      keep_from.has(other) == (other != id and before.notes.keep_from.has(other))
        and helpers.has(other) == (other != id and before.notes.helpers.has(other))
    }
}

pub fn Chart.remove(edit self, id: Int) {
  claim @room == old @room and @next_id == old @next_id
  claim every pupil in @pupils {
    pupil.id != id and any before in old @pupils { has_forgotten(id, before, pupil) }
  }

  claim if helpers_are_welcome(old self) { helpers_are_welcome(self) }

  // Everyone else stays, with their desk, their pin and their notes.
  claim every before in old @pupils {
    before.id == id or any pupil in @pupils { has_forgotten(id, before, pupil) }
  }

  for edit pupil in @pupils {
    pupil.notes.keep_from.retain(other => other != id)
    pupil.notes.helpers.retain(other => other != id)
  }

  position = @pupils.find_where(pupil => pupil.id == id) else return
  _ = @pupils.remove(position)
}

// Changes the furniture. Anyone whose desk goes is moved to the nearest free one.
pub fn Chart.refurnish(edit self, room: Room) {
  claim keeps_pins(old self, self)
  claim if fails { identical(self, old self) } else { @room == room }
  spec spares_pins = every pupil in old @pupils { room.has(pupil.desk) or not pupil.is_pinned }
  claim succeeds == (spares_pins and @pupils.size <= room.desks().size)
  claim every i, pupil in old @pupils { not room.has(pupil.desk) or @pupils[i].desk == pupil.desk }

  var seated = @pupils
  for i, pupil in @pupils {
    if room.has(pupil.desk) { continue }
    if pupil.is_pinned { fail RoomRefusal.pinned(pupil.name) }
    free = free_desks(room, seated)
    seated[i].desk =
      free.min_by(desk => steps(pupil.desk, desk)) else fail RoomRefusal.too_few_desks
  }

  @room = room
  @pupils = seated
  proof everyone_fits(self)
}

fn steps(from: Desk, to: Desk) -> Int {
  (from.row - to.row).abs() + (from.column - to.column).abs()
}

// Puts the desks and the pupils back as they were in an earlier chart, whatever needs that breaks.
pub fn Chart.bring_back(edit self, earlier: EarlierChart) {
  claim keeps_pins(old self, self) and @room.door == old @room.door
  claim if fails {
    identical(self, old self)
  } else {
    stand_alike(@room, earlier.room) and are_seated_as(earlier, @pupils)
  }

  claim if succeeds { @room == (old @room).arranged_as(earlier.room) }
  spec spares_pins = every pupil in old @pupils {
    not pupil.is_pinned or can_stay(pupil, earlier, old @pupils)
  }

  claim succeeds == (spares_pins and @pupils.size <= earlier.room.desks().size)

  if @pupils.size > earlier.room.desks().size { fail BringBackRefusal.too_few_desks }
  stuck = @pupils.filter(pupil => pupil.is_pinned and would_move(pupil, earlier, @pupils))
  if not stuck.is_empty() { fail BringBackRefusal.pinned(stuck.map(pupil => pupil.name)) }

  var seated = @pupils.map(pupil => Pupil { ..pupil, desk: earlier.desk_of(pupil) else pupil.desk })
  seat_newcomers(edit seated, earlier)
  @room = @room.arranged_as(earlier.room)
  @pupils = seated
}

pub proof fn everyone_fits(chart: Chart) {
  claim chart.pupils.size <= chart.room.desks().size

  pigeonhole(chart.pupils, pupil => pupil.desk, chart.room.desks())
}
