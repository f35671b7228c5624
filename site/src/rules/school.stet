// Everything that's saved: a teacher's classes, and which of them is open.
import json { Json }
import time
import ./chart { Chart, keeps_pins }
import ./history { EarlierChart, Partnerships }
import ./room { Room }
import ./shuffle { shuffled }

pub data Class { name: Text, chart: Chart, earlier: List<EarlierChart> = [] }

pub fn Class.new(name: Str) -> Class {
  Class { name, chart: Chart(Room { style: :pairs, columns: 6, rows: 4, aisles: [2] }) }
}

pub fn Class.shuffle(edit self, seed: Int) {
  @chart = shuffled(@chart, Partnerships(@earlier), seed)
}

// Remembers the present chart, and seats everyone for the next one.
pub fn Class.start_next_chart(edit self, title: Str, today: time.Date, seed: Int) {
  claim keeps_pins(old @chart, @chart)

  @earlier.push(history.remember(@chart, title, today))
  @shuffle(seed)
}

pub data School { classes: List<Class>, open: Size = 0 } where open < classes.size
pub School is Json

pub fn School.open_class(self) -> edit Class { @classes[@open] }
