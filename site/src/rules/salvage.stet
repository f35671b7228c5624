// Reads what the browser has saved. That may be the teacher's only copy, so a wrong seat in an
// earlier chart, which the first version of the page could save, costs her only that seat.
import json { Json }
import time
import ./chart { Chart }
import ./history { Seat }
import ./room { Room }
import ./school { Class, School }

data UncheckedChart { title: Text, ended: time.Date, room: Room, seats: List<Seat> }
data UncheckedClass { name: Text, chart: Chart, earlier: List<UncheckedChart> }
data UncheckedSchool { classes: List<UncheckedClass>, open: Size } where open < classes.size
UncheckedSchool is Json

pub fn read_saved(text: Str) -> School? {
  if json.try_decode<School>(text) is some(intact) { return intact }

  unchecked = try json.try_decode<UncheckedSchool>(text)
  School { classes: unchecked.classes.map(class => salvaged(class)), open: unchecked.open }
}

fn salvaged(class: UncheckedClass) -> Class {
  earlier = class.earlier.map(it => history.salvaged(it.title, it.ended, it.room, it.seats))
  Class { name: class.name, chart: class.chart, earlier }
}
