import icons { Icon }
import widgets/toasts
import ../rules/roster
import ../rules/wording
import ../store

// This is outside the view, so that a half-typed list outlasts a look at another screen.
var typed = ""

pub view AddPupils() {
  var complaint: Text? = none
  live count = roster.names_in(@typed).size

  fn submit() {
    names = roster.names_in(@typed)
    desks_before = store.chart.room.desks().size
    store.change(class => roster.enroll(edit class.chart, names)) catch mistake {
      @complaint = wording.explain_mistake(mistake)
      return
    }

    @typed = ""
    added = store.chart.room.desks().size - desks_before
    if added > 0 {
      toasts.show("The room was full, so it has {added.with_noun("more desk", "more desks")} now.")
    }
  }

  <form class="panel" on.submit={submit()}>
    <h2>"Add pupils"</h2>
    <label>
      "Names, one on each line"
      <textarea rows="6" value={edit @typed} on.input={@complaint = none}></textarea>
    </label>
    if @complaint is some(complaint) { <p class="danger" role="alert">{complaint}</p> }
    <button class="primary">
      <Icon name={icons.user_plus}/>
      if @count > 1 { "Add {@count} pupils" } else { "Add pupil" }
    </button>
    <p class="muted">"Your notes stay in this browser, and are never on the printed charts."</p>
  </form>
}
