// The class list, where most notes take a single click.
import fields
import icons { Icon }
import extra/data_table
import widgets/toasts
import ../rules/merging { save_notes }
import ../rules/pupil { Notes, Pupil }
import ../rules/wording
import ../store
import ./add_pupils { AddPupils }
import ./pupil_dialog { EarOptions, HeightOptions }

// The table only sorts and searches by name. Each cell looks up its pupil's notes.
data Row { id: Int, name: Text }
Row is fields.Fields

live columns = [
  data_table.column("name", "Name", width: 210),
  notes_column("height", "Height", 150),
  notes_column("hearing", "Hears better", 160),
  notes_column("hand", "Left-handed", 110),
  notes_column("front", "Needs front", 110),
  notes_column("chatty", "Chatty", 80),
  data_table.actions_column("Actions", width: 96),
]

fn notes_column(field: Str, label: Str, width: data_table.Width) -> data_table.Column {
  data_table.column(field, label, sortable: false, width: width, has_data: false)
}

pub view PupilsScreen() {
  live rows = store.chart.pupils.map(pupil => Row { id: pupil.id, name: pupil.name })
  live table =
    data_table.table(@rows, row => "{row.id}", @columns, default_sort: "name", is_paged: false)

  <div class="workspace roster">
    <section class="panel">
      <header>
        <h2>{@rows.size.with_noun("pupil", "pupils")}</h2>
        <data_table.Search table={@table} label="Find a pupil"/>
      </header>
      <data_table.Table
        table={@table}
        label="Pupils"
        class="pupil-table"
        empty="Nobody yet. Type or paste your class list."
      >
        view cell(row, field) {
          if store.chart.pupil(row.id) is some(pupil) { <Cell pupil={pupil} field={field}/> }
        }
      </data_table.Table>
    </section>
    <aside><AddPupils/></aside>
  </div>
}

fn note(pupil: Pupil, notes: Notes) {
  store.change(class => save_notes(edit class.chart, pupil, notes)) catch clash {
    toasts.show(wording.explain_mistake(:clash(clash)))
  }
}

view Cell(pupil: Pupil, field: Str) {
  (name, notes) = (pupil.name, pupil.notes)

  match field {
    "name" => <NameCell pupil={pupil}/>
    "height" => <select
      aria-label="Height of {name}"
      class.usual={notes.height == :average}
      value={notes.height}
      on.change={note(pupil, Notes { ..notes, height: value })}
    >
      <HeightOptions/>
    </select>
    "hearing" => <select
      aria-label="{name} hears better"
      class.usual={notes.better_ear is none}
      value={notes.better_ear}
      on.change={note(pupil, Notes { ..notes, better_ear: value })}
    >
      <EarOptions/>
    </select>
    "hand" => <input
      type="checkbox"
      aria-label="{name} is left-handed"
      checked={notes.is_left_handed}
      on.change={note(pupil, Notes { ..notes, is_left_handed: checked })}
    />
    "front" => <input
      type="checkbox"
      aria-label="{name} needs the front"
      checked={notes.needs_front}
      on.change={note(pupil, Notes { ..notes, needs_front: checked })}
    />
    "chatty" => <input
      type="checkbox"
      aria-label="{name} is chatty"
      checked={notes.is_chatty}
      on.change={note(pupil, Notes { ..notes, is_chatty: checked })}
    />
    else => <RowButtons pupil={pupil}/>
  }
}

view NameCell(pupil: Pupil) {
  avoided = store.chart.pupils.filter(other => pupil.notes.keep_from.has(other.id))
  helpers = store.chart.helpers_of(pupil)

  <div class="pupil-name">
    <strong>{pupil.name}</strong>
    if not avoided.is_empty() {
      <small>"Apart from {avoided.map(other => other.name).join(", ")}"</small>
    }
    if not helpers.is_empty() { <small>"Sit with {wording.one_of(helpers)}"</small> }
    if not pupil.notes.suitable_desks.is_empty() {
      <small>{wording.describe_marks(store.chart.room, pupil.notes.suitable_desks)}</small>
    }
    if pupil.notes.is_protected { <small>"Protected"</small> }
    if not pupil.notes.remark.is_blank() { <small>{pupil.notes.remark}</small> }
  </div>
}

fn remove(pupil: Pupil) {
  toasts.show("{pupil.name} was removed. Undo brings them back.")
  store.change(class => class.chart.remove(pupil.id))
}

view RowButtons(pupil: Pupil) {
  <div class="row-buttons">
    <button
      class="ghost icon small"
      aria-label="Notes on {pupil.name}"
      data-tip="Rename, keep apart, plan support or add a remark"
      on.click={store.show_form(:notes(pupil.id))}
    >
      <Icon name={icons.pencil}/>
    </button>
    <button class="ghost icon small" aria-label="Remove {pupil.name}" on.click={remove(pupil)}>
      <Icon name={icons.trash_2}/>
    </button>
  </div>
}
