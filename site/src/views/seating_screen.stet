import icons { Icon }
import ../rules/pupil { Pupil }
import ../seating
import ../store
import ./needs_panel { NeedsPanel }
import ./partners_panel { PartnersPanel }
import ./seating_plan { SeatingPlan }

pub view SeatingScreen() {
  <div class="workspace">
    <section class="stage">
      <PickBar/>
      <div class="scroller"><SeatingPlan key={store.class.name}/></div>
    </section>
    <aside><NeedsPanel/><PartnersPanel/></aside>
  </div>
}

// Says what to do next, and has the buttons for whoever is picked.
view PickBar() {
  <div class="pick-bar">
    <p role="status">
      if store.picked is some(desk) {
        if store.chart.pupil_at(desk) is some(pupil) {
          <strong>{pupil.name}</strong>
          if pupil.is_pinned {
            " is pinned to this desk."
          } else {
            " is picked. Click a desk to swap."
            <small>"The numbers show the change in broken needs."</small>
          }
        } else {
          "Click the pupil who should move to this desk."
        }
      } else {
        "Click two desks to swap their pupils."
      }
    </p>
    if store.picked is some(desk) {
      if store.chart.pupil_at(desk) is some(pupil) { <PupilButtons pupil={pupil}/> }
      <button class="small ghost" on.click={store.pick(none)}>"Let go"</button>
    }
  </div>
}

view PupilButtons(pupil: Pupil) {
  <button class="small" on.click={seating.toggle_pin()}>
    <Icon name={icons.pin}/>
    if pupil.is_pinned { "Unpin" } else { "Pin" }
  </button>
  <button class="small" on.click={store.open_notes(pupil.id)}>
    <Icon name={icons.pencil}/>"Notes"
  </button>
}
