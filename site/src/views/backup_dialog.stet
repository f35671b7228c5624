// Saves every class to a file, and reads one back.
import browser
import json
import uploads
import widgets/dialog
import ../rules/reading { read_backup }
import ../store

pub view BackupDialog(on.close) {
  var outcome = ""

  action restore(file: File) {
    queue if running

    text = (await Files.read_text(file)) else ""
    backup = read_backup(text) else {
      @outcome = "That file isn’t a Seat Shuffle backup, so nothing was changed."
      return
    }

    classes_before = store.school.classes.size
    store.change_school(school => school.restore(backup))
    added = store.school.classes.size - classes_before
    @outcome = if added == 0 {
      "Everything in that backup is here already."
    } else {
      "Added {added.with_noun("class", "classes")}."
    }
  }

  <dialog.Dialog aria-label="Back up or restore" on.close={on.close()}>
    <div class="stack">
      <h2>"Back up or restore"</h2>
      <p>
        "Your classes are kept only in this browser. A backup has all of them, with your private "
        "notes. Restoring one adds its classes beside those that are here."
      </p>
      <p role="status"><strong>{@outcome}</strong></p>
      <div class="row">
        <button class="primary" on.click={download()}>"Download a backup"</button>
        <uploads.FileButton
          accept=".json"
          multiple={false}
          on.files={for file in value { restore(file) }}
        >
          "Restore from a file"
        </uploads.FileButton>
        <button class="ghost end" on.click={on.close()}>"Close"</button>
      </div>
    </div>
  </dialog.Dialog>
}

fn download() {
  Files.download(File([json.encode(store.school)], "seat-shuffle.json"))
}
