// The plan on which pupils are swapped.
import icons { Icon }
import ../rules/floor
import ../rules/frame { Frame }
import ../rules/needs { Need, Problem }
import ../rules/room { Desk }
import ../rules/wording
import ../seating
import ../store
import ./figure { Figure }
import ./lines { ProblemBadge, ProblemLine }
import ./old_pairings { RepeatBadge, RepeatLine }
import ./plan { NameCard, Plan, Spot, desk_size }
import ./tags { TagIcons, tags_for }

const protection_warning = "Breaks a protected need"

live room = store.chart.room
live frame = Frame(@room)

pub view SeatingPlan() {
  <Plan room={@room} frame={@frame} role="group" aria-label="Seating plan">
    view drawing() {
      for pair in seating.repeats key (pair.first.desk, pair.second.desk) {
        <RepeatLine room={@room} pair={pair}/>
      }
      for pupil in store.chart.pupils {
        <Figure room={@room} pupil={pupil} on.click={seating.click_desk(pupil.desk)}/>
      }
      for problem in seating.problems key problem_key(problem) {
        <ProblemLine chart={store.chart} problem={problem} class.faded={seating.is_faded(problem)}/>
      }
    }
    for desk in @room.desks() key desk { <DeskButton desk={desk}/> }

    // These go under the names, in case one fills its whole desk.
    for pair in seating.repeats key (pair.first.desk, pair.second.desk) {
      <RepeatBadge room={@room} pair={pair}/>
    }

    // The names are apart from the desks' buttons, so that they can slide from one to another.
    for pupil in store.chart.pupils {
      <NameCard
        class="moving"
        room={@room}
        frame={@frame}
        desk={pupil.desk}
        name={pupil.name}
        aria-hidden="true"
      >
        <TagIcons notes={pupil.notes}/>
        if pupil.is_pinned { <span class="pin"><Icon name={icons.pin}/></span> }
      </NameCard>
    }
    for problem in seating.problems key problem_key(problem) {
      <ProblemBadge room={@room} problem={problem} class.faded={seating.is_faded(problem)}/>
    }
  </Plan>
}

// A line that's in a new place gets a new key, and so fades in as the pupils arrive.
fn problem_key(problem: Problem) -> (Need, Desk, Desk?) {
  (problem.need, problem.pupil.desk, problem.other?.desk)
}

view DeskButton(desk: Desk) {
  who = store.chart.pupil_at(desk)?.name else "Empty desk"
  pinned = if store.chart.is_pinned(desk) { ", pinned" } else { "" }
  suits = if seating.picked_pupil is some(pupil) and pupil.notes.suitable_desks.has(desk) {
    ", suits {pupil.name}"
  } else {
    ""
  }

  <Spot frame={@frame} at={floor.center(@room, desk)} size={desk_size}>
    <button
      class="plain desk-button"
      class.neighbor={store.picked is some(picked) and @room.are_neighbors(picked, desk)}
      class.suitable={not suits.is_empty()}
      class.suggested={store.picked is none and is_suggested(desk)}
      aria-label="{who}, {wording.place(desk)}{pinned}{suits}"
      aria-description={if is_ruled_out(desk) { some(protection_warning) } else { none }}
      data-tip={notes_tip(desk)}
      aria-pressed={store.picked == desk}
      on.click={seating.click_desk(desk)}
    ></button>
    if seating.forecast.get(desk)?.change is some(change) and change != 0 {
      <span class="forecast" class.better={change < 0}>
        if change < 0 { "−{-change}" } else { "+{change}" }
      </span>
    }
    if is_ruled_out(desk) { <WarningMark role="img" aria-label={protection_warning}/> }
  </Spot>
}

view WarningMark(...span) {<span class="ruled-out" ...><Icon name={icons.shield_alert}/></span>}

// Explains the mark, while any desk has it.
pub view WarningKey() {
  if @room.desks().any(desk => is_ruled_out(desk)) {
    <p class="warning-key"><WarningMark/>"{protection_warning} if you swap there."</p>
  }
}

fn is_ruled_out(desk: Desk) -> Bool { seating.forecast.get(desk)?.breaks_protection == true }

fn is_suggested(desk: Desk) -> Bool {
  seating.suggestion is :swap(swap) and (swap.from == desk or swap.to == desk)
}

fn notes_tip(desk: Desk) -> Text? {
  found = tags_for(try store.chart.pupil_at(desk)?.notes)
  if found.is_empty() { none } else { found.map(tag => tag.label).join(" · ") }
}
