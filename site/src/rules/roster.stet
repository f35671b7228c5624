// Adding and naming pupils. No two may have the same name, or a printed chart couldn't tell them
// where to sit.
import unicode
import ./chart { Chart, Clash, helpers_are_welcome, is_described, keeps_roll, would_clash }
import ./furnishing { Alteration, altered, extends }
import ./pupil { Notes, Pupil }

pub type Mistake = no_name | name_taken(Text) | room_full | clash(Clash) | nobody_called(Text)

// Invisible characters stay within a word, since some scripts need them to join its letters.
pub fn tidy(name: Str) -> Text {
  words = unicode.split_where(unicode.trim(name), letter => letter.is_space())
  words.filter(word => not visible(word).is_empty()).join(" ")
}

fn visible(text: Str) -> Text {
  unicode.split_where(text, unicode.is_default_ignorable).join("")
}

// Two names are the same if they differ only in case, in spacing or in what can't be seen.
fn key_of(name: Str) -> Text { visible(tidy(unicode.name_key(name))) }

pub fn names_in(text: Str) -> List<Text> {
  text.lines().map(line => tidy(line)).filter(name => not name.is_empty())
}

pub spec fn differ(a: Str, b: Str) -> Bool { key_of(a) != key_of(b) }

pub spec fn names_differ(chart: Chart) -> Bool {
  every i, a in chart.pupils {
    every j, b in chart.pupils { i == j or differ(a.name, b.name) }
  }
}

// These names differ from each other, and from everyone's in the class.
pub spec fn are_new(names: [Text], chart: Chart) -> Bool {
  every i, name in names {
    every j in 0..i { differ(name, names[j]) }
      and every pupil in chart.pupils { differ(name, pupil.name) }
  }
}

// Those who were there are just as they were. After them comes a pupil for each name, who has no
// notes, no pin and an id that nobody has had.
pub spec fn have_joined(names: [Text], before: Chart, after: Chart) -> Bool {
  after.pupils.size == before.pupils.size + names.size
    and every i, pupil in before.pupils { after.pupils[i] == pupil }
    and every id: Int { not before.has_used(id) or after.has_used(id) }
    and every i in before.pupils.size..after.pupils.size {
      Pupil { id, desk, .. } = after.pupils[i]
      after.pupils[i] == Pupil { id, name: names[i - before.pupils.size], notes: Notes {}, desk }
        and not before.has_used(id)
    }
}

// Adds all of the pupils, with more desks if they need them, or else adds none.
pub fn enroll(edit chart: Chart, names: [Text]) {
  claim if fails { identical(chart, old chart) } else { have_joined(names, old chart, chart) }
  claim if names_differ(old chart) { names_differ(chart) }

  // The room only grows, and only if it's short of desks.
  spec has_space = old chart.pupils.size + names.size <= old chart.room.desks().size
  claim extends(old chart.room, chart.room)
  claim if has_space { chart.room == old chart.room }

  // A list of new names is never refused while there are desks for it.
  claim if has_space and are_new(names, old chart) and not names.is_empty() { succeeds }

  if names.is_empty() { fail Mistake.no_name }
  var grown = chart
  for at, name in names {
    invariant have_joined(names[..at], chart, grown) and extends(chart.room, grown.room)
    invariant if has_space { grown.room == chart.room }

    if namesake(grown, name) is not none { fail Mistake.name_taken(name) }
    seat(edit grown, name) catch _ { fail Mistake.room_full }
  }

  chart = grown
}

fn seat(edit chart: Chart, name: Str) {
  // A new row may have nothing but gaps.
  while is_full(chart) {
    invariant keeps_roll(old chart, chart) and chart.pupils == old chart.pupils

    growth: Alteration = if altered(chart.room, :deepen(1)) is none {
      :widen(1)
    } else {
      :deepen(1)
    }

    larger = altered(chart.room, growth) else fail Mistake.room_full
    chart.refurnish(larger)
  }

  _ = chart.add(name)
}

fn is_full(chart: Chart) -> Bool { chart.pupils.size == chart.room.desks().size }

pub fn revise(edit chart: Chart, id: Int, typed_name: Str, notes: Notes) {
  claim if fails { identical(chart, old chart) }
  claim if names_differ(old chart) { names_differ(chart) }
  claim if helpers_are_welcome(old chart) { helpers_are_welcome(chart) }
  claim if succeeds { is_described(id, tidy(typed_name), notes, old chart, chart) }
  spec is_free = every other in old chart.pupils {
    other.id == id or differ(other.name, tidy(typed_name))
  }

  claim succeeds
    == (is_free and not tidy(typed_name).is_empty() and not would_clash(old chart, id, notes))

  name = tidy(typed_name)
  if name.is_empty() { fail Mistake.no_name }
  if namesake(chart, name, except: id) is not none { fail Mistake.name_taken(name) }
  chart.describe(id, name, notes) catch clash { fail Mistake.clash(clash) }
}

// The pupil whose whole name this is.
pub fn namesake(chart: Chart, name: Str, except: Int? = none) -> read Pupil? {
  wanted = key_of(name)
  chart.pupils.first_where(pupil => except != pupil.id and key_of(pupil.name) == wanted)
}
