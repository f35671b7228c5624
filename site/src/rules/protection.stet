// What a suggestion or a shuffle may not do to a pupil whose needs are protected.
import ./chart { Chart }
import ./needs { Need, Problem, problems }

// Nobody who's protected has more broken needs of any one kind than they had.
pub spec fn spares_protected(before: Chart, after: Chart) -> Bool {
  every pupil in before.pupils {
    every need: Need {
      not pupil.notes.is_protected
        or broken_for(after, pupil.id, need) <= broken_for(before, pupil.id, need)
    }
  }
}

pub spec fn broken_for(chart: Chart, id: Int, need: Need) -> Int {
  problems(chart).count(problem => problem.need == need and is_own(problem, id))
}

pub spec fn is_own(problem: Problem, id: Int) -> Bool {
  match problem.need {
    :front | :hearing | :partner_side | :sight | :elbows | :helper | :desk => problem.pupil.id == id
    :quiet | :distance =>
      problem.pupil.id == id or (problem.other is some(other) and other.id == id)
  }
}

// This is the full recount that has the last word on what a search proposes.
pub fn allows(before: Chart, after: Chart) -> Bool {
  claim result == spares_protected(before, after)

  if not before.pupils.any(pupil => pupil.notes.is_protected) { return true }
  (were, are) = (problems(before), problems(after))
  before.pupils.all(pupil => {
    not pupil.notes.is_protected
      or Need.all.all(need => count_own(are, pupil.id, need) <= count_own(were, pupil.id, need))
  })
}

fn count_own(found: [Problem], id: Int, need: Need) -> Int {
  found.count(problem => problem.need == need and problem.belongs_to(id))
}
