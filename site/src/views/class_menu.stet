// Switches between the teacher's classes, and makes, renames and deletes them.
import icons { Icon }
import widgets/dialog
import widgets/menus
import widgets/toasts
import ../rules/merging { delete_seen }
import ../rules/school { Class }
import ../screens
import ../store
import ./backup_dialog { BackupDialog }
import ./name_dialog { NameDialog }

type Question = new_class | backup

var asking: Question? = none

pub fn ask_for_new_class() { @asking = :new_class }

fn open(position: Size) {
  store.change_school(school => if position < school.classes.size { school.open = position })
}

fn create(name: Str) {
  store.change_school(school => school.add(Class(name)))
  screens.show(:pupils)
}

fn rename(name: Str) { store.change(class => class.name = name) }

action delete_class() {
  skip if running

  (seen, name) = (copy store.school, copy store.class.name)
  is_sure = await dialog.confirm(
    "Delete {name}?",
    detail: "Its pupils, notes and earlier charts go with it.",
    accept: "Delete",
    is_destructive: true,
  )
  if not is_sure { return }
  store.change_school(school => delete_seen(edit school, seen)) catch _ {
    toasts.show("{name} was changed in another tab, so it wasn’t deleted here.")
  }
}

pub view ClassMenu() {
  <menus.Menu class="ghost class-menu" aria-label="Class: {store.class.name}">
    view label() {
      <span>{store.class.name}</span><Icon name={icons.chevron_down}/>
    }
    for position, class in store.school.classes key position {
      <menus.RadioItem checked={position == store.school.open} on.click={open(position)}>
        {class.name}
      </menus.RadioItem>
    }
    <hr/>
    <menus.MenuItem on.click={ask_for_new_class()}>"New class…"</menus.MenuItem>
    <menus.MenuItem on.click={store.show_form(:class_name)}>"Rename this class…"</menus.MenuItem>
    <menus.MenuItem on.click={delete_class()}>"Delete this class…"</menus.MenuItem>
    <menus.MenuItem on.click={@asking = :backup}>"Back up or restore…"</menus.MenuItem>
  </menus.Menu>
}

pub view ClassDialogs() {
  if store.form is some(:class_name) {
    <NameDialog
      title="Rename this class"
      label="Class name"
      initial={store.class.name}
      accept="Rename"
      on.accept={rename(value)}
      on.close={store.show_form(none)}
    />
  }

  question = @asking else return

  match question {
    :new_class => <NameDialog
      title="New class"
      label="Class name"
      initial=""
      accept="Create"
      on.accept={create(value)}
      on.close={@asking = none}
    />
    :backup => <BackupDialog on.close={@asking = none}/>
  }
}
