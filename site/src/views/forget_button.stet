// The "Forget" button on an earlier chart, and all that makes a double click on it harmless. The
// first click takes a card away, so the second lands on whatever has come under the pointer.
import icons { Icon }
import ../store

// Whether the latest run of clicks has forgotten a chart.
var has_just_forgotten = false

pub view ForgetButton(title: Str, on.forget) {
  fn press() {
    @has_just_forgotten = true
    on.forget()
  }

  // The second click may land on this same button, since charts have no ids and its card goes on to
  // show the next one. The key makes it a new button then, and Stet drops the rest of a double
  // click that lands on a new control.
  <button
    key={store.class.earlier.size}
    class="ghost small"
    aria-label="Forget {title}"
    on.click={press()}
  >
    <Icon name={icons.trash_2}/>"Forget"
  </button>
}

// Or it may land on a word, which the browser would select. That could be anywhere, so `Page`
// passes on every press.
pub fn stop_selection_after_forget(press: PointerEvent) {
  if press.click_count == 1 { @has_just_forgotten = false }
  if @has_just_forgotten { press.prevent_default() }
}
