// Puts problems, swaps and refusals into a teacher's words.
import ./advice { Swap }
import ./chart { BringBackRefusal, Chart, RoomRefusal }
import ./history { EarlierChart, Pair }
import ./needs { Problem }
import ./pupil { Pupil }
import ./room { Desk, Room }
import ./roster { Mistake }

pub fn explain(chart: Chart, problem: Problem) -> Text {
  name = problem.pupil.name
  other = problem.other?.name else ""
  weaker_side = if problem.pupil.notes.better_ear is some(:right) { "left" } else { "right" }
  match problem.need {
    :front => "{name} needs to be at the front."
    :hearing => "{name}’s weaker {weaker_side} ear is toward the board."
    :partner_side => "{name}’s weaker {weaker_side} ear is toward {other}."
    :sight => "{name} can’t see past {other}."
    :elbows => "{name} writes left-handed and bumps {other}."
    :helper => "{name} needs to sit with {one_of(chart.helpers_of(problem.pupil))}."
    :desk if problem.pupil.notes.suitable_desks.any(desk => chart.room.has(desk)) =>
      "{name} needs a suitable desk."
    :desk => "No desk in the room suits {name}."
    :quiet => "{name} and {other} are both chatty."
    :distance => "{name} and {other} should be kept apart."
  }
}

pub fn one_of(pupils: [Pupil]) -> Text {
  if pupils.is_empty() { "a helper" } else { listed(pupils.map(pupil => pupil.name), "or") }
}

fn listed(names: [Text], conjunction: Str) -> Text {
  if names.size < 2 { return names.join("") }
  "{names[..names.size - 1].join(", ")} {conjunction} {names[names.size - 1]}"
}

pub fn broken_needs(count: Int) -> Text { count.with_noun("broken need", "broken needs") }

pub fn describe_swap(chart: Chart, swap: Swap) -> Text {
  mover = chart.pupil_at(swap.from)?.name else "nobody"
  if chart.pupil_at(swap.to) is some(other) { return "Swap {mover} and {other.name}" }
  "Move {mover} to {place(swap.to)}"
}

pub fn place(desk: Desk) -> Text { "row {desk.row + 1}, seat {desk.column + 1}" }

pub fn describe_marks(room: Room, marks: [Desk]) -> Text {
  if marks.is_empty() { return "With none marked, any desk will do" }
  places = Set.of(marks)  // An edited backup may repeat one.
  desks = places.size.with_noun("suitable desk", "suitable desks")
  gone = places.count(desk => not room.has(desk))
  if gone == 0 { desks } else { "{desks}, {gone} not in the room now" }
}

pub fn explain_room_refusal(refusal: RoomRefusal) -> Text {
  match refusal {
    :too_few_desks => "There wouldn’t be a desk for everyone. Add some elsewhere first."
    :pinned(name) => "{name} is pinned to a desk that would go. Unpin them first."
  }
}

pub fn describe_return(earlier: EarlierChart, chart: Chart) -> Text {
  names = chart.pupils.filter(pupil => earlier.desk_of(pupil) is none).map(pupil => pupil.name)
  if names.is_empty() { return "{earlier.title} is back." }
  verb = if names.size == 1 { "wasn’t" } else { "weren’t" }
  "{earlier.title} is back. {listed(names, "and")} {verb} in it."
}

pub fn explain_bring_back_refusal(title: Str, refusal: BringBackRefusal) -> Text {
  match refusal {
    :too_few_desks => "{title} has too few desks for this class."
    :pinned(names) => {
      verb = if names.size == 1 { "is" } else { "are" }
      "{title} would move {listed(names, "and")}, who {verb} pinned. Unpin them first."
    }
  }
}

pub fn explain_mistake(mistake: Mistake) -> Text {
  match mistake {
    :no_name => "Type a name first."
    :name_taken(name) => "Two pupils would be called {name}. Add an initial to tell them apart."
    :room_full => "The room can’t hold that many desks."
    :clash(pair) => "{pair.name} and {pair.other} can’t both sit together and be kept apart."
    :nobody_called(text) =>
      "Nobody else in this class is called “{text}”. Pick from the list, or clear the field."
  }
}

pub fn new_pairings(fresh: Int, total: Int) -> Text {
  if total == 0 { return "Nobody has a partner" }
  if fresh == total { return "Every pairing is new" }
  "{fresh.with_noun("new pairing", "new pairings")} out of {total}"
}

pub fn explain_repeat(pair: Pair) -> Text {
  charts = pair.times.with_noun("earlier chart", "earlier charts")
  "{pair.first.name} and {pair.second.name} sat together in {charts}."
}
