// Classroom Seat Shuffle: a seating chart that checks sight lines, elbow room and chatty neighbors.
import icons { Icon }
import widgets/dialog
import widgets/shortcuts { Command }
import widgets/tabs
import widgets/toasts
import widgets/tooltips
import ./rules/chart { Chart }
import ./rules/reading
import ./screens { Screen }
import ./seating
import ./store
import ./views/class_menu { ClassDialogs, ClassMenu }
import ./views/forget_button { stop_selection_after_forget }
import ./views/help_dialog { HelpDialog }
import ./views/history_screen { HistoryScreen }
import ./views/print_screen { PrintScreen, Sheets }
import ./views/pupil_dialog { PupilDialog }
import ./views/pupils_screen { PupilsScreen }
import ./views/room_screen { RoomScreen }
import ./views/seating_screen { SeatingScreen }

// These cover every handler on every screen, including any that's added later. The page sends
// nothing anywhere, only `toggle_pin` sets or clears a pin, and only reading a backup replaces
// notes unchecked.
claim never uses network
claim never uses Chart.set_pinned except [seating.toggle_pin]
claim never uses Chart.replace_notes except [reading.read_backup]

type Shortcut = undo | redo | pin | let_go

const commands: List<Command<Shortcut>> = [
  Command { id: :undo, label: "Undo", keys: "mod+z" },
  Command { id: :redo, label: "Redo", keys: "mod+shift+z" },
  Command { id: :pin, label: "Pin or unpin the picked pupil", keys: "p" },
  Command { id: :let_go, label: "Let go of the picked desk", keys: "escape" },
]

var shows_help = false

fn run(shortcut: Shortcut) {
  match shortcut {
    :undo => store.step_back()
    :redo => store.step_forward()
    :pin => seating.toggle_pin()
    :let_go => store.pick(none)
  }
}

view Page() {
  var listener = shortcuts.Listener()

  // The second half of a double click on "Forget" can land anywhere, so it's caught here.
  <div
    on.keydown={if @listener.press(event, commands) is some(shortcut) { run(shortcut) }}
    on.mousedown={stop_selection_after_forget(event)}
  >
    <div class="app">
      <TopBar/>
      <main>
        if store.is_unreadable {
          <p class="alert warning" role="alert">
            "Your saved classes couldn’t be read. You can restore a backup from the class menu."
          </p>
        }
        <tabs.Panel id="screens">
          match screens.current {
            :seating => <SeatingScreen/>
            :room => <RoomScreen/>
            :pupils => <PupilsScreen/>
            :history => <HistoryScreen/>
            :print => <PrintScreen/>
          }
        </tabs.Panel>
      </main>
      if store.form is some(:notes(id)) and store.chart.pupil(id) is some(pupil) {
        <PupilDialog key={id} pupil={pupil}/>
      }
      if @shows_help {
        <HelpDialog on.close={@shows_help = false}>
          <shortcuts.Sheet commands={commands}/>
        </HelpDialog>
      }
      <ClassDialogs/>
      <dialog.ConfirmDialog/>
      <toasts.ToastList/>
      <tooltips.Tooltips/>
    </div>
    // This is all that's printed, whichever screen is showing.
    <div class="paper"><Sheets/></div>
  </div>
}

view TopBar() {
  <header class="top-bar">
    <h1><Icon name={icons.school}/><span>"Seat Shuffle"</span></h1>
    <ClassMenu/>
    <tabs.Tabs
      id="screens"
      aria-label="Screens"
      items={Screen.all}
      selected={screens.current}
      on.select={screens.show(value)}
    >
      view label(screen) { <Icon name={screen.icon}/>{screen.label} }
    </tabs.Tabs>
    <div class="tools">
      <Tool
        label="Undo"
        icon={icons.undo_2}
        disabled={not store.can_undo}
        on.click={store.step_back()}
      />
      <Tool
        label="Redo"
        icon={icons.redo_2}
        disabled={not store.can_redo}
        on.click={store.step_forward()}
      />
      <Tool label="Help" icon={icons.info} on.click={@shows_help = true}/>
    </div>
  </header>
}

view Tool(label: Str, icon: icons.Drawing, ...button) {
  <button class="ghost icon" aria-label={label} data-tip={label} ...><Icon name={icon}/></button>
}
