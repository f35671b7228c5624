// The earlier charts, and who sat with whom in them.
import fields
import icons { Icon }
import locale
import extra/data_table
import widgets/toasts
import ../rules/frame { Frame }
import ../rules/history { EarlierChart }
import ../rules/pupil { Pupil }
import ../rules/wording
import ../screens
import ../seating
import ../store
import ./forget_button { ForgetButton }
import ./plan { NameCard, Plan }

data Row { id: Int, name: Text, met: Int, partners: Text }
Row is fields.Fields

live columns = [
  data_table.column("name", "Name", width: 150),
  data_table.column("met", "Classmates met", width: 200),
  data_table.column("partners", "Has sat with", sortable: false),
]

fn row_for(pupil: Pupil) -> Row {
  var partners = List<Text>()
  for other in store.chart.pupils {
    match seating.past.times(pupil, other) {
      0 => {}
      1 => partners.push(other.name)
      times => partners.push("{other.name} ×{times}")
    }
  }

  Row { id: pupil.id, name: pupil.name, met: partners.size, partners: partners.join(", ") }
}

pub view HistoryScreen() {
  if store.class.earlier.is_empty() {
    <div class="empty">
      <h2>"No earlier charts yet"</h2>
      <p>"Choose “Start the next chart” under Seating, and the present one is remembered here."</p>
    </div>
  } else {
    <div class="workspace history">
      <PartnerTable/>
      <aside>
        for i, chart in reverse store.class.earlier key i {
          <EarlierCard chart={chart} position={i}/>
        }
      </aside>
    </div>
  }
}

view PartnerTable() {
  live rows = store.chart.pupils.map(pupil => row_for(pupil))
  live table =
    data_table.table(@rows, row => "{row.id}", @columns, default_sort: "name", is_paged: false)

  <section class="panel">
    <h2>"Who sat together in earlier charts"</h2>
    <data_table.Table table={@table} label="Partners so far" empty="The class has no pupils.">
      view cell(row, field) {
        match field {
          "name" => <strong>{row.name}</strong>
          "met" => <Progress met={row.met} classmates={@rows.size - 1}/>
          else => <span class="partner-list">
            if row.met == 0 { "Nobody yet" } else { {row.partners} }
          </span>
        }
      }
    </data_table.Table>
  </section>
}

view Progress(met: Int, classmates: Int) {
  <span class="met">
    <progress aria-hidden="true" value={met} max={classmates}></progress>"{met} of {classmates}"
  </span>
}

// Another tab may just have forgotten the chart, or deleted its class.
fn is_still_there(earlier: EarlierChart) -> Bool {
  store.catch_up() and store.class.earlier.has(earlier)
}

fn forget(earlier: EarlierChart, position: Int) {
  if not is_still_there(earlier) { return }
  store.change(class => class.forget(earlier, position))
  toasts.show("{earlier.title} no longer counts. Undo brings it back.")
}

fn bring_back(earlier: EarlierChart) {
  if not is_still_there(earlier) { return }
  store.change(class => class.bring_back(earlier)) catch refusal {
    return toasts.show(wording.explain_bring_back_refusal(earlier.title, refusal))
  }

  screens.show(:seating)
  Window.scroll("html", 0, 0)  // The button may have been far down the page.
  toasts.show(wording.describe_return(earlier, store.chart))
}

view EarlierCard(chart: EarlierChart, position: Int) {
  frame = Frame(chart.room)

  <section class="panel">
    <header>
      <hgroup><h3>{chart.title}</h3><p>"Until {locale.date(chart.ended)}"</p></hgroup>
      <div class="chart-buttons">
        <button class="small" aria-label="Bring back {chart.title}" on.click={bring_back(chart)}>
          <Icon name={icons.rotate_ccw}/>"Bring back"
        </button>
        <ForgetButton title={chart.title} on.forget={forget(chart, position)}/>
      </div>
    </header>
    <Plan room={chart.room} frame={frame}>
      for seat in chart.seats key seat {
        pupil = store.chart.pupil(seat.pupil_id) else continue
        <NameCard room={chart.room} frame={frame} desk={seat.desk} name={pupil.name}/>
      }
    </Plan>
  </section>
}
