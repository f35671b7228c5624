// Everything that's saved: a teacher's classes, and which of them is open.
import json { Json }
import time
import ./chart { Chart, keeps_pins }
import ./history { EarlierChart, Partnerships }
import ./protection { spares_protected }
import ./reseating { are_seated_as }
import ./room { Room, stand_alike }
import ./shuffle { shuffled }

pub data Class { name: Text, chart: Chart, earlier: List<EarlierChart> = [] }

pub fn Class.new(name: Str) -> Class {
  Class { name, chart: Chart(Room { style: :pairs, columns: 6, rows: 4, aisles: [2] }) }
}

pub fn Class.shuffle(edit self, seed: Int) {
  claim keeps_pins(old @chart, @chart)
  claim spares_protected(old @chart, @chart)
  claim self == Class { ..old self, chart: shuffled(old @chart, Partnerships(@earlier), seed) }

  @chart = shuffled(@chart, Partnerships(@earlier), seed)
}

// Remembers the present chart, and seats everyone for the next one.
pub fn Class.start_next_chart(edit self, title: Str, today: time.Date, seed: Int) {
  claim keeps_pins(old @chart, @chart) and @name == old @name
  claim spares_protected(old @chart, @chart)
  claim @earlier == old @earlier + [history.remember(old @chart, title, today)]

  // The chart that has just ended counts too.
  claim @chart == shuffled(old @chart, Partnerships(@earlier), seed)

  @earlier.push(history.remember(@chart, title, today))
  @shuffle(seed)
}

// The present chart isn't filed, and the earlier one still counts.
pub fn Class.bring_back(edit self, earlier: EarlierChart) {
  claim @earlier == old @earlier and @name == old @name
  claim keeps_pins(old @chart, @chart)
  claim if fails {
    identical(self, old self)
  } else {
    stand_alike(@chart.room, earlier.room) and are_seated_as(earlier, @chart.pupils)
  }

  @chart.bring_back(earlier)
}

// `shown_at` is where the chart was listed. That tells it from an exact copy, but another tab may
// have moved it since.
pub fn Class.forget(edit self, chart: EarlierChart, shown_at: Int) {
  claim @chart == old @chart and @name == old @name
  claim if old @earlier.has(chart) {
    any i, aimed_at in old @earlier {
      aimed_at == chart
        and @earlier == old @earlier[..i] + old @earlier[i + 1..]
        and (i == shown_at or old @earlier.get(shown_at) != chart)
    }
  } else {
    identical(self, old self)
  }

  position = if @earlier.get(shown_at) == chart {
    shown_at
  } else {
    @earlier.find(chart) else return
  }

  _ = @earlier.remove(position)
}

pub data School { classes: List<Class>, open: Size = 0 } where open < classes.size
pub School is Json

pub fn School.open_class(self) -> edit Class { @classes[@open] }

pub fn School.add(edit self, class: Class) {
  claim @classes == old @classes + [class] and @open == old @classes.size

  @classes.push(class)
  @open = @classes.size - 1
}

// There's always a class to show, so the last one is replaced by an empty one.
pub fn School.remove(edit self, position: Size) {
  proved require position < @classes.size
  claim is_removed(position, old @classes, @classes)

  var kept = @classes
  _ = kept.remove(position)
  if kept.is_empty() { kept.push(Class("My class")) }
  self = School { classes: kept }
}

// Only that class has gone, and if it has an exact copy, the copy stays.
pub spec fn is_removed(position: Int, before: [Class], after: [Class]) -> Bool {
  if before.size == 1 {
    after == [Class("My class")]
  } else {
    after == before[..position] + before[position + 1..]
  }
}

// It's the same class, with its room, notes, pins and earlier charts, though its name may be
// marked.
pub spec fn is_restored(saved: Class, class: Class) -> Bool {
  class == Class { ..saved, name: class.name }
    and (class.name == saved.name or class.name == "{saved.name} (restored)")
}

// A backup may be older than what's here, so it never replaces a class.
pub fn School.restore(edit self, backup: School) {
  claim every i, class in old @classes { @classes.get(i) == class }

  // Every class in the backup is then here, whole, and no other is added, or added twice.
  claim every saved in backup.classes {
    any class in @classes { is_restored(saved, class) }
  }

  claim every i in old @classes.size..@classes.size {
    not @classes[..i].has(@classes[i])
      and any saved in backup.classes { is_restored(saved, @classes[i]) }
  }

  for class in backup.classes {
    var restored = copy class
    if @classes.any(other => other.name == class.name) { restored.name.add(" (restored)") }
    if not @classes.has(class) and not @classes.has(restored) { @add(restored) }
  }
}

test "an older copy of a class is restored beside it" {
  var school = School { classes: [Class("Otters")] }
  backup = copy school
  _ = school.classes[0].chart.add("Ann")
  school.restore(backup)
  school.restore(backup)
  expect school.classes.map(class => class.name) == ["Otters", "Otters (restored)"]
}
