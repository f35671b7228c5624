// Works out where today's pupils would sit in an earlier chart. It only has a list of them, and so
// can't move anyone. `Chart.bring_back` does that.
import ./history { EarlierChart }
import ./pupil { Pupil, free_desks }
import ./room { Desk, Room }

// A pupil who was in the earlier chart, or is pinned, doesn't wait for a free desk.
pub spec fn has_own_desk(pupil: Pupil, earlier: EarlierChart) -> Bool {
  pupil.is_pinned or earlier.desk_of(pupil) is not none
}

// Each desk before this pupil's is someone's own, or has gone to a pupil who joined sooner.
pub spec fn has_first_free_desk(pupils: [Pupil], i: Int, earlier: EarlierChart) -> Bool {
  every desk: Desk {
    if earlier.room.has(desk)
        and (desk.row, desk.column) < (pupils[i].desk.row, pupils[i].desk.column) {
      any j, other in pupils {
        other.desk == desk and (j < i or has_own_desk(other, earlier))
      }
    }
  }
}

pub spec fn are_seated_as(earlier: EarlierChart, pupils: [Pupil]) -> Bool {
  every i, pupil in pupils {
    if earlier.desk_of(pupil) is some(desk) {
      pupil.desk == desk
    } else {
      pupil.is_pinned or has_first_free_desk(pupils, i, earlier)
    }
  }
}

// The earlier chart has this pupil at their present desk, or is without them and has that desk
// free.
pub spec fn can_stay(pupil: Pupil, earlier: EarlierChart, classmates: [Pupil]) -> Bool {
  if earlier.desk_of(pupil) is some(desk) { return desk == pupil.desk }
  earlier.room.has(pupil.desk)
    and every other in classmates { earlier.desk_of(other) != pupil.desk }
}

pub fn would_move(pupil: Pupil, earlier: EarlierChart, classmates: [Pupil]) -> Bool {
  if earlier.desk_of(pupil) is some(desk) { return desk != pupil.desk }
  not earlier.room.has(pupil.desk) or classmates.any(other => earlier.desk_of(other) == pupil.desk)
}

// Those with a desk of their own, and the others up to `done`, each have one in the earlier room.
pub spec fn are_settled(pupils: [Pupil], done: Int, earlier: EarlierChart) -> Bool {
  every i, a in pupils {
    if i < done or has_own_desk(a, earlier) {
      earlier.room.has(a.desk) and every j, b in pupils {
        if j != i and (j < done or has_own_desk(b, earlier)) { a.desk != b.desk }
      }
    }
  }
}

// Only those who had no desk of their own have moved.
pub spec fn keeps_own_desks(before: [Pupil], after: [Pupil], earlier: EarlierChart) -> Bool {
  after.size == before.size and every i, pupil in before {
    after[i] == Pupil { ..pupil, desk: after[i].desk }
      and (not has_own_desk(pupil, earlier) or after[i].desk == pupil.desk)
  }
}

// Gives the first free desks to those who have none of their own, in the order they joined.
pub fn seat_newcomers(edit pupils: List<Pupil>, earlier: EarlierChart) {
  proved require are_settled(pupils, 0, earlier) and pupils.size <= earlier.room.desks().size
  claim keeps_own_desks(old pupils, pupils, earlier) and are_settled(pupils, pupils.size, earlier)
  claim every i, pupil in pupils {
    has_own_desk(pupil, earlier) or has_first_free_desk(pupils, i, earlier)
  }

  var free = free_desks(earlier.room, pupils.filter(pupil => not is_waiting(pupil, earlier)))
  for i in 0..pupils.size {
    invariant keeps_own_desks(old pupils, pupils, earlier) and are_settled(pupils, i, earlier)
    invariant every desk: Desk {
      is_taken = any j, other in pupils {
        other.desk == desk and (j < i or has_own_desk(other, earlier))
      }

      free.has(desk) == (earlier.room.has(desk) and not is_taken)
    }

    if not is_waiting(pupils[i], earlier) { continue }

    // No claim needs these steps. They show that the panic below is never reached.
    proof some_desk_is_left(earlier.room, pupils, i)
    prove not free.is_empty()
    first = copy (free.min_by(desk => (desk.row, desk.column)) else panic("the desks were counted"))
    pupils[i].desk = first
    free.retain(desk => desk != first)
  }
}

fn is_waiting(pupil: Pupil, earlier: EarlierChart) -> Bool {
  not pupil.is_pinned and earlier.desk_of(pupil) is none
}

// If a class fits a room, then one pupil's classmates can't fill it.
proof fn some_desk_is_left(room: Room, pupils: [Pupil], i: Int) {
  require 0 <= i < pupils.size <= room.desks().size
  claim any desk in room.desks() {
    every j, other in pupils { j == i or other.desk != desk }
  }

  others = range_list(0, pupils.size - 1).map(j => pupils[if j < i { j } else { j + 1 }].desk)
  prove every j, other in pupils {
    j == i or others[if j < i { j } else { j - 1 }] == other.desk
  }

  if room.desks().all(desk => others.has(desk)) { pigeonhole(room.desks(), desk => desk, others) }
}
