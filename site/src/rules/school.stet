// Everything that's saved: a teacher's classes, and which of them is open.
import json { Json }
import time
import ./chart { Chart, keeps_pins }
import ./history { EarlierChart, Partnerships }
import ./room { Room }
import ./shuffle { shuffled }

pub data Class { name: Text, chart: Chart, earlier: List<EarlierChart> = [] }

pub fn Class.new(name: Str) -> Class {
  Class { name, chart: Chart(Room { style: :pairs, columns: 6, rows: 4, aisles: [2] }) }
}

pub fn Class.shuffle(edit self, seed: Int) {
  @chart = shuffled(@chart, Partnerships(@earlier), seed)
}

// Remembers the present chart, and seats everyone for the next one.
pub fn Class.start_next_chart(edit self, title: Str, today: time.Date, seed: Int) {
  claim keeps_pins(old @chart, @chart)

  @earlier.push(history.remember(@chart, title, today))
  @shuffle(seed)
}

pub data School { classes: List<Class>, open: Size = 0 } where open < classes.size
pub School is Json

pub fn School.open_class(self) -> edit Class { @classes[@open] }

pub fn School.add(edit self, class: Class) {
  @classes.push(class)
  @open = @classes.size - 1
}

// There's always a class to show, so the last one is replaced by an empty one.
pub fn School.remove(edit self, class: Class) {
  position = @classes.find(class) else return
  var kept = @classes
  _ = kept.remove(position)
  if kept.is_empty() { kept.push(Class("My class")) }
  self = School { classes: kept }
}

// A backup may be older than what's here, so it never replaces a class.
pub fn School.restore(edit self, backup: School) {
  claim every i, class in old @classes { @classes.get(i) == class }

  for class in backup.classes {
    var restored = copy class
    if @classes.any(other => other.name == class.name) { restored.name.add(" (restored)") }
    if not @classes.has(class) and not @classes.has(restored) { @add(restored) }
  }
}

test "an older copy of a class is restored beside it" {
  var school = School { classes: [Class("Otters")] }
  backup = copy school
  _ = school.classes[0].chart.add("Ann")
  school.restore(backup)
  school.restore(backup)
  expect school.classes.map(class => class.name) == ["Otters", "Otters (restored)"]
}
