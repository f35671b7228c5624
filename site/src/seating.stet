// What the teacher does with the open chart.
import locale
import widgets/toasts
import ./rules/advice
import ./rules/history { Partnerships }
import ./rules/needs { Problem }
import ./rules/pupil { Pupil }
import ./rules/room { Desk }
import ./store

pub live problems = needs.problems(store.chart)
pub live past = Partnerships(store.class.earlier)
pub live pairs = @past.pairs(store.chart)
pub live repeats = @past.repeats(store.chart)
pub live suggestion = advice.suggest(store.chart, @past)

pub live picked_pupil: Pupil? = if store.picked is some(desk) {
  store.chart.pupil_at(desk)
} else {
  none
}

pub live forecast = if store.picked is some(desk) {
  advice.forecast(store.chart, desk)
} else {
  Map<Desk, advice.Forecast>()
}

// The problem in the list that the pointer is on.
var pointed: Problem? = none

pub fn point_at(problem: Problem?) { @pointed = problem }

// While one problem or one desk has the teacher's attention, the other problems fade.
pub fn is_faded(problem: Problem) -> Bool {
  if @pointed is some(pointed) and @problems.has(pointed) { return problem != pointed }
  if @picked_pupil is some(pupil) {
    not problem.involves(pupil.id)
  } else {
    store.picked is not none
  }
}

pub fn click_desk(desk: Desk) {
  first = store.picked else return store.pick(desk)
  if first == desk { return store.pick(none) }

  pupils = store.chart.pupils.filter(pupil => pupil.desk == first or pupil.desk == desk)
  if pupils.first_where(pupil => pupil.is_pinned) is some(pinned) {
    toasts.show("{pinned.name} is pinned, so nobody moved.")
    if pinned.desk == first { store.pick(desk) }
  } else if pupils.is_empty() {
    store.pick(desk)
  } else {
    swap(first, desk)
  }
}

pub fn swap(a: Desk, b: Desk) { store.change(class => class.chart.swap(a, b)) }

pub fn toggle_pin() {
  desk = store.picked else return
  pupil = copy (store.chart.pupil_at(desk) else return)
  store.change(class => class.chart.set_pinned(pupil.id, not pupil.is_pinned))
}

pub fn shuffle_class() {
  seed = new_seed()
  store.change(class => class.shuffle(seed))
}

pub fn start_next_chart(title: Str) {
  today = locale.local_date(Clock.now()) else panic("the clock is outside the calendar")
  seed = new_seed()
  store.change(class => class.start_next_chart(title, today, seed))
}

fn new_seed() -> Int { Random.below(1 << 32) }
