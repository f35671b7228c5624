// Says who has had the same partner before, and moves on to the next chart.
import icons { Icon }
import ../rules/wording
import ../seating
import ../store
import ./name_dialog { NameDialog }

pub view PartnersPanel() {
  <section class="panel partners">
    <h2>{wording.new_pairings(seating.pairs.size - seating.repeats.size, seating.pairs.size)}</h2>
    if not seating.repeats.is_empty() {
      <ul class="problems">
        for i, pair in seating.repeats key i {
          <li>
            <span class="need-badge repeat"><Icon name={icons.repeat}/></span>
            {wording.explain_repeat(pair)}
          </li>
        }
      </ul>
    }
    <p class="muted">"Time to move everyone? Start the next chart, and this one is remembered."</p>
    <button on.click={store.show_form(:next_chart)}>
      <Icon name={icons.calendar_plus}/>"Start the next chart"
    </button>
  </section>
  if store.form is some(:next_chart) {
    <NameDialog
      title="Start the next chart"
      label="Remember the present chart as"
      initial="Chart {store.class.earlier.size + 1}"
      accept="Remember and shuffle"
      on.accept={seating.start_next_chart(value)}
      on.close={store.show_form(none)}
    />
  }
}
