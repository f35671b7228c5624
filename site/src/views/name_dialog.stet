// Asks for one name.
import widgets/dialog
import ../rules/roster { tidy }

pub view NameDialog(title: Str, label: Str, initial: Str, accept: Str, on.accept: Text, on.close) {
  var name: Text = initial

  fn submit() {
    on.accept(tidy(@name))
    on.close()
  }

  <dialog.Dialog aria-label={title} on.close={on.close()}>
    <form on.submit={submit()}>
      <h2>{title}</h2>
      <label>{label} <input value={edit @name} autofocus/></label>
      <footer>
        <button type="button" on.click={on.close()}>"Cancel"</button>
        <button class="primary" disabled={tidy(@name).is_empty()}>{accept}</button>
      </footer>
    </form>
  </dialog.Dialog>
}
