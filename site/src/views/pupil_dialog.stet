// A form with all that's known about one pupil. Nothing changes until it's saved.
import text_search
import widgets/combobox { Option }
import widgets/dialog
import ../rules/chart { Chart }
import ../rules/floor { Side }
import ../rules/notes_form { Unpicked, save_form }
import ../rules/pupil { Height, Pupil }
import ../rules/roster { namesake }
import ../rules/wording
import ../store
import ./desks_field { DesksField }

pub view PupilDialog(pupil: Pupil) {
  var opened = copy pupil
  var name = copy pupil.name
  var notes = copy pupil.notes
  var unpicked = Unpicked {}
  var complaint: Text? = none

  task withdraw_complaint {
    restart on @name, @notes.keep_from, @notes.helpers, @unpicked

    @complaint = none
  }

  fn save() {
    (before, new_name, new_notes, typed) = (copy @opened, copy @name, copy @notes, copy @unpicked)
    store.change(class => {
      save_form(edit class.chart, before, new_name, new_notes, typed)
    }) catch mistake {
      @complaint = wording.explain_mistake(mistake)
    }
  }

  <dialog.AlertDialog aria-label="Notes on {pupil.name}" on.close={store.show_form(none)}>
    <form class="pupil-form" on.submit={save()}>
      <h2>"Notes on {pupil.name}"</h2>
      <label>"Name" <input value={edit @name}/></label>
      <div class="halves">
        <label>"Height" <select value={edit @notes.height}><HeightOptions/></select></label>
        <label>"Hears better" <select value={edit @notes.better_ear}><EarOptions/></select></label>
      </div>
      <div class="row">
        <label><input type="checkbox" checked={edit @notes.is_left_handed}/>"Left-handed"</label>
        <label><input type="checkbox" checked={edit @notes.needs_front}/>"Needs the front"</label>
        <label><input type="checkbox" checked={edit @notes.is_chatty}/>"Chatty"</label>
      </div>
      <ClassmatesField
        id="keep-from"
        label="Keep apart from"
        pupil={pupil}
        ids={edit @notes.keep_from}
        search={edit @unpicked.keep_from}
      />
      <ClassmatesField
        id="helpers"
        label="Sit with one of"
        pupil={pupil}
        ids={edit @notes.helpers}
        search={edit @unpicked.helpers}
      />
      <label>
        <input type="checkbox" checked={edit @notes.is_protected}/>"Protect their needs"
      </label>
      <label>"Private remark" <textarea value={edit @notes.remark}></textarea></label>
      <DesksField room={store.chart.room} marks={edit @notes.suitable_desks}/>
      <footer>
        if @complaint is some(complaint) { <p class="danger" role="alert">{complaint}</p> }
        <button type="button" on.click={store.show_form(none)}>"Cancel"</button>
        <button class="primary">"Save"</button>
      </footer>
    </form>
  </dialog.AlertDialog>
}

pub view HeightOptions() {
  for height in Height.all { <option value={height.name}>{height.label}</option> }
}

pub view EarOptions() {
  <option value="">"Either side"</option>
  for side in Side.all { <option value={side.name}>"On the {side.name}"</option> }
}

view ClassmatesField(
  id: HtmlName,
  label: Str,
  pupil: Pupil,
  edit ids: List<Int>,
  edit search: Text,
) {
  live others = store.chart.pupils.filter(other => other.id != pupil.id)

  <div class="field">
    <label for={id}>{label}</label>
    <combobox.MultiSelect
      id={id}
      chosen={@others.filter(other => @ids.has(other.id)).map(option_for)}
      options={options_for(store.chart, pupil, @search, @ids)}
      no_options="Nobody else has that name."
      on.search={@search = value}
      on.change={@ids = value.filter_map(option => option.value.to_int())}
    />
  </div>
}

// Enter takes the first option, so that's whoever's whole name has been typed.
fn options_for(chart: Chart, pupil: Pupil, search: Str, chosen: [Int]) -> List<Option> {
  named = namesake(chart, search, except: pupil.id)
  rest = chart.pupils
    .filter(other => {
      other.id != pupil.id
        and named?.id != other.id
        and not chosen.has(other.id)
        and text_search.contains(other.name, search)
    })
    .map(option_for)

  first = named else return rest

  // MultiSelect hides those who are chosen, which would leave Enter to take somebody else. An
  // option with no id stays in the list, and adds nobody.
  if chosen.has(first.id) and not rest.is_empty() {
    return [Option { value: "chosen already", label: first.name }] + rest
  }

  [option_for(first)] + rest
}

fn option_for(pupil: Pupil) -> Option { Option { value: "{pupil.id}", label: pupil.name } }
