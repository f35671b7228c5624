import icons { Icon }
import ../rules/pupil { Pupil }
import ../rules/sample { sample_name }
import ../screens
import ../seating
import ../store
import ./class_menu { ask_for_new_class }
import ./needs_panel { NeedsPanel }
import ./partners_panel { PartnersPanel }
import ./seating_plan { SeatingPlan, WarningKey }

pub view SeatingScreen() {
  <div class="workspace">
    <section class="stage">
      <PickBar/>
      <div class="scroller"><SeatingPlan key={store.school.open}/></div>
    </section>
    <aside>
      if store.class.name == sample_name {
        <p class="sample-note">
          "These pupils are made up. "
          <button class="link" on.click={ask_for_new_class()}>"Start your own class"</button>
        </p>
      }
      if store.chart.pupils.is_empty() { <NoPupils/> } else { <NeedsPanel/><PartnersPanel/> }
    </aside>
  </div>
}

view NoPupils() {
  <section class="panel">
    <h2>"No pupils yet"</h2>
    <p>"Type or paste your class list, and everyone gets a desk."</p>
    <button class="primary" on.click={screens.show(:pupils)}>"Add pupils"</button>
  </section>
}

// Says what to do next, and has the buttons for whoever is picked.
view PickBar() {
  <div class="pick-bar">
    <p role="status">
      if store.picked is some(desk) {
        if store.chart.pupil_at(desk) is some(pupil) {
          has_marks = not pupil.notes.suitable_desks.is_empty()
          <strong>{pupil.name}</strong>
          if pupil.is_pinned {
            " is pinned to this desk."
            if has_marks { <small>"Outlined desks suit them."</small> }
          } else {
            " is picked. Click a desk to swap."
            <small>
              "Green desks are neighbors. Numbers show the change in broken needs."
              if has_marks { " Outlined desks suit them." }
            </small>
          }
        } else {
          "Click the pupil who should move to this desk."
        }
      } else {
        "Click two desks to swap their pupils."
      }
    </p>
    if store.picked is some(desk) {
      if store.chart.pupil_at(desk) is some(pupil) { <PupilButtons pupil={pupil}/> }
      <button class="small ghost" on.click={store.pick(none)}>"Let go"</button>
    }
    <WarningKey/>
  </div>
}

view PupilButtons(pupil: Pupil) {
  <button class="small" on.click={seating.toggle_pin()}>
    <Icon name={icons.pin}/>
    if pupil.is_pinned { "Unpin" } else { "Pin" }
  </button>
  <button class="small" on.click={store.show_form(:notes(pupil.id))}>
    <Icon name={icons.pencil}/>"Notes"
  </button>
}
