// What goes on paper. The view that draws a Sheet is given nothing else.
import ./chart { Chart }
import ./room { Desk, Room, Wall }

pub table Viewpoint | label: Str {
  teacher           | "Seen from the teacher’s desk"
  door              | "Seen from the door"
}

pub data Card { key desk: Desk, name: Text }
pub data Sheet { room: Room, near: Wall, cards: List<Card> }

pub fn sheet(chart: Chart, viewpoint: Viewpoint) -> Sheet {
  // Every pupil is there once, at their own desk, and nobody else is.
  claim result.room == chart.room and result.cards.size == chart.pupils.size
  claim every i, pupil in chart.pupils {
    result.cards[i].name == pupil.name and result.cards[i].desk == pupil.desk
  }

  claim result.near == match (viewpoint, chart.room.door) {
    (:teacher, _) => Wall.front
    (:door, :left_front | :left_back) => :left
    (:door, :right_front | :right_back) => :right
    (:door, :back_left | :back_right) => :back
  }

  Sheet {
    room: chart.room,
    near: if viewpoint == :teacher { :front } else { chart.room.door.wall },
    cards: chart.pupils.map(pupil => Card { desk: pupil.desk, name: pupil.name }),
  }
}

// The two sheets differ only in which way up they're drawn.
pub proof fn views_agree(chart: Chart) {
  claim sheet(chart, :teacher) == Sheet { ..sheet(chart, :door), near: :front }
}

// Nothing can be learned about notes or pins from a sheet, since it's the same whatever they are.
pub proof fn notes_stay_private(a: Chart, b: Chart, viewpoint: Viewpoint) {
  require a.room == b.room and a.pupils.size == b.pupils.size
  require every i, pupil in a.pupils {
    pupil.name == b.pupils[i].name and pupil.desk == b.pupils[i].desk
  }

  claim sheet(a, viewpoint) == sheet(b, viewpoint)
}
