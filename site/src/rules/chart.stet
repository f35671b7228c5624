// A seating chart. Pupils can only be moved by the functions here, so their claims cover every way
// that the page has of moving someone.
import json { Json }
import ./pupil { Notes, Pupil }
import ./room { Desk, Room }

pub type Chart { pub readonly room: Room, pub readonly pupils: List<Pupil>, next_id: Int }
  // Every pupil has a desk that's really there, and has it to themselves.
  claim every pupil in @pupils { @room.has(pupil.desk) }
  // allow(slow-guard): a room has at most 144 desks.
  claim every i, a in @pupils {
    every j, b in @pupils { i == j or a.desk != b.desk }
  }
  // An id is never used twice, so a newcomer can't inherit the partners of someone who has left.
  claim every pupil in @pupils { pupil.id < @next_id }
  // allow(slow-guard): a room has at most 144 desks.
  claim every i, a in @pupils {
    every j, b in @pupils { i == j or a.id != b.id }
  }

pub Chart is Json

pub type Refusal = too_few_desks | pinned(name: Text)

pub fn Chart.new(room: Room) -> Chart { Chart { room, pupils: [], next_id: 1 } }

pub fn Chart.pupil(self, id: Int) -> read Pupil? { @pupils.first_where(pupil => pupil.id == id) }

pub fn Chart.pupil_at(self, desk: Desk) -> read Pupil? {
  @pupils.first_where(pupil => pupil.desk == desk)
}

pub fn Chart.is_pinned(self, desk: Desk) -> Bool {
  @pupils.any(pupil => pupil.desk == desk and pupil.is_pinned)
}

// The same pupils are there with the same notes, and those who are pinned haven't moved.
pub spec fn keeps_pins(before: Chart, after: Chart) -> Bool {
  after.pupils.size == before.pupils.size and every i, pupil in before.pupils {
    after.pupils[i] == Pupil { ..pupil, desk: after.pupils[i].desk }
      and (not pupil.is_pinned or after.pupils[i].desk == pupil.desk)
  }
}

pub fn Chart.can_swap(self, a: Desk, b: Desk) -> Bool {
  @room.has(a) and @room.has(b) and not @is_pinned(a) and not @is_pinned(b)
}

// Exchanges whoever is at two desks, either of which may be empty.
pub fn Chart.swap(edit self, a: Desk, b: Desk) {
  claim keeps_pins(old self, self) and @room == old @room
  claim if not old @can_swap(a, b) { identical(self, old self) }
  claim if old @can_swap(a, b) {
    every i, pupil in old @pupils {
      @pupils[i].desk == if pupil.desk == a { b } else if pupil.desk == b { a } else { pupil.desk }
    }
  }

  if not @can_swap(a, b) { return }
  for edit pupil in @pupils {
    if pupil.desk == a { pupil.desk = b } else if pupil.desk == b { pupil.desk = a }
  }
}

pub fn Chart.swapped(self, a: Desk, b: Desk) -> Chart {
  var chart = self
  chart.swap(a, b)
  chart
}

pub fn Chart.set_pinned(edit self, id: Int, is_pinned: Bool) {
  for edit pupil in @pupils {
    if pupil.id == id { pupil.is_pinned = is_pinned }
  }
}

fn free_desks(room: Room, pupils: [Pupil]) -> List<Desk> {
  claim every desk in result {
    room.has(desk) and every pupil in pupils { pupil.desk != desk }
  }

  room.desks().filter(desk => pupils.all(pupil => pupil.desk != desk))
}

// Seats a new pupil at the first free desk, and returns their id.
pub fn Chart.add(edit self, name: Str) -> Int {
  claim every i, pupil in old @pupils { @pupils.get(i) == pupil }

  desk = free_desks(@room, @pupils).first() else fail Refusal.too_few_desks
  @pupils.push(Pupil { id: @next_id, name, notes: Notes {}, desk })
  @next_id += 1
  @next_id - 1
}

// Keeping two pupils apart goes both ways, so the others' notes are brought into line.
pub fn Chart.describe(edit self, id: Int, name: Str, notes: Notes) {
  claim every i, pupil in old @pupils { @pupils.get(i)?.desk == pupil.desk }

  for edit pupil in @pupils {
    if pupil.id == id {
      pupil.name = name
      pupil.notes = notes
    } else if not notes.keep_from.has(pupil.id) {
      pupil.notes.keep_from.retain(other => other != id)
    } else if not pupil.notes.keep_from.has(id) {
      pupil.notes.keep_from.push(id)
    }
  }
}

pub fn Chart.remove(edit self, id: Int) {
  claim every pupil in @pupils {
    pupil.id != id
      and any before in old @pupils { before.id == pupil.id and before.desk == pupil.desk }
  }

  @describe(id, "", Notes {})  // This takes them out of the others' notes.
  position = @pupils.find_where(pupil => pupil.id == id) else return
  _ = @pupils.remove(position)
}

// Changes the furniture. Anyone whose desk goes is moved to the nearest free one.
pub fn Chart.refurnish(edit self, room: Room) {
  claim keeps_pins(old self, self)
  claim if fails { identical(self, old self) } else { @room == room }
  claim every i, pupil in old @pupils { not room.has(pupil.desk) or @pupils[i].desk == pupil.desk }

  var seated = @pupils
  for i, pupil in @pupils {
    if room.has(pupil.desk) { continue }
    if pupil.is_pinned { fail Refusal.pinned(pupil.name) }
    free = free_desks(room, seated)
    seated[i].desk = free.min_by(desk => steps(pupil.desk, desk)) else fail Refusal.too_few_desks
  }

  @room = room
  @pupils = seated
}

fn steps(from: Desk, to: Desk) -> Int {
  (from.row - to.row).abs() + (from.column - to.column).abs()
}
