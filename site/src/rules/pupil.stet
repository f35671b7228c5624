// A pupil, and what their teacher has noted about them.
import ./floor { Side }
import ./room { Desk, Room }

pub table Height | label: Str | rank: Int {
  short          | "Short"    | 0
  average        | "Average"  | 1
  tall           | "Tall"     | 2
}

// All of these are private, and stay off the printed charts.
pub data Notes {
  height: Height = :average,
  is_left_handed: Bool = false,
  better_ear: Side? = none,
  needs_front: Bool = false,
  is_chatty: Bool = false,
  // The ids of the pupils who shouldn't be neighbors of this one, or diagonally next to them.
  keep_from: List<Int> = [],
  // The ids of the classmates who can help this pupil, one of whom should be their partner.
  helpers: List<Int> = [],
  // With none, any desk will do. A mark stays while its desk is out of the room.
  suitable_desks: List<Desk> = [],
  is_protected: Bool = false,
  remark: Text = "",
}

pub data Pupil { key id: Int, name: Text, notes: Notes, desk: Desk, is_pinned: Bool = false }

pub fn Pupil.is_kept_from(self, other: Pupil) -> Bool {
  @notes.keep_from.has(other.id) or other.notes.keep_from.has(@id)
}

pub fn free_desks(room: Room, pupils: [Pupil]) -> List<Desk> {
  claim every desk in result {
    room.has(desk) and every pupil in pupils { pupil.desk != desk }
  }

  // It takes a pupil for each desk to fill a room.
  claim if result.is_empty() and pupils.size <= room.desks().size {
    pupils.size == room.desks().size and every pupil in pupils { room.has(pupil.desk) }
  }

  free = room.desks().filter(desk => pupils.all(pupil => pupil.desk != desk))
  proof if free.is_empty() {
    pigeonhole(room.desks(), desk => desk, pupils.map(pupil => pupil.desk))
  }

  free
}
