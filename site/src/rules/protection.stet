// What a suggestion or a shuffle may not do to a pupil whose needs are protected.
import ./chart { Chart }
import ./needs { Need, Problem, has_problem, problems }
import ./pupil { Pupil }
import ./room { Desk }

// Nobody who's protected has more broken needs of any one kind than they had.
pub spec fn spares_protected(before: Chart, after: Chart) -> Bool {
  adds_none_for(before.pupils, problems(before), problems(after))
}

pub spec fn adds_none_for(pupils: [Pupil], were: [Problem], are: [Problem]) -> Bool {
  every pupil in pupils {
    every need: Need {
      not pupil.notes.is_protected
        or broken_for(are, pupil.id, need) <= broken_for(were, pupil.id, need)
    }
  }
}

pub spec fn broken_for(found: [Problem], id: Int, need: Need) -> Int {
  found.count(problem => problem.need == need and is_own(problem, id))
}

pub spec fn is_own(problem: Problem, id: Int) -> Bool {
  match problem.need {
    :front | :hearing | :partner_side | :sight | :elbows | :helper | :desk => problem.pupil.id == id
    :quiet | :distance =>
      problem.pupil.id == id or (problem.other is some(other) and other.id == id)
  }
}

// Given a full recount of both charts, this has the last word on what a search proposes.
pub fn allows(pupils: [Pupil], were: [Problem], are: [Problem]) -> Bool {
  claim result == adds_none_for(pupils, were, are)

  pupils.all(pupil => {
    not pupil.notes.is_protected
      or Need.all.all(need => count_own(are, pupil.id, need) <= count_own(were, pupil.id, need))
  })
}

fn count_own(found: [Problem], id: Int, need: Need) -> Int {
  claim result == broken_for(found, id, need)

  found.count(problem => problem.need == need and problem.belongs_to(id))
}

// Whatever else is gained, a protected pupil is never taken from a suitable desk to one that isn't,
// or from a helper to sit without one.
pub proof fn support_is_never_lost(before: Chart, after: Chart, pupil: Pupil, desk: Desk) {
  require pupil.notes.is_protected
  require before.pupils.has(pupil) and after.pupils.has(Pupil { ..pupil, desk })
  claim if spares_protected(before, after) and pupil.notes.suitable_desks.has(pupil.desk) {
    pupil.notes.suitable_desks.has(desk)
  }

  claim if spares_protected(before, after) and has_helper_at(before, pupil, pupil.desk) {
    has_helper_at(after, pupil, desk)
  }

  (were, are) = (problems(before), problems(after))
  if adds_none_for(before.pupils, were, are) and every it in were { has_problem(before, it) } {
    stays_met(before, were, are, pupil, desk, :desk)
    stays_met(before, were, are, pupil, desk, :helper)
  }
}

pub spec fn has_helper_at(chart: Chart, pupil: Pupil, desk: Desk) -> Bool {
  any other in chart.pupils {
    pupil.notes.helpers.has(other.id) and chart.room.are_partners(desk, other.desk)
  }
}

proof fn stays_met(
  before: Chart,
  were: [Problem],
  are: [Problem],
  pupil: Pupil,
  desk: Desk,
  need: Need,
) {
  require before.pupils.has(pupil) and pupil.notes.is_protected and need is :desk | :helper

  require adds_none_for(before.pupils, were, are)
  require every problem in were { has_problem(before, problem) }

  spec is_broken_now = are.has(Problem { need, pupil: Pupil { ..pupil, desk } })
  claim if is_broken_now { were.has(Problem { need, pupil }) }

  if is_broken_now {
    prove broken_for(are, pupil.id, need) > 0

    // The count can't have risen, so the earlier list had such a need too.
    prove any it in were { it.need == need and it.pupil.id == pupil.id }
  }
}
