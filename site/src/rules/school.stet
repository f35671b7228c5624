// Everything that's saved: a teacher's classes, and which of them is open.
import json { Json }
import ./chart { Chart }
import ./history { EarlierChart }
import ./room { Room }

pub data Class { name: Text, chart: Chart, earlier: List<EarlierChart> = [] }

pub fn Class.new(name: Str) -> Class {
  Class { name, chart: Chart(Room { style: :pairs, columns: 6, rows: 4, aisles: [2] }) }
}

pub data School { classes: List<Class>, open: Size = 0 } where open < classes.size
pub School is Json

pub fn School.open_class(self) -> edit Class { @classes[@open] }
