import icons { Icon }
import ../rules/printout { Viewpoint }
import ../store
import ./sheet { PrintedSheet }

pub view PrintScreen() {
  <div class="print-intro">
    <p>
      <strong>"One page for your desk, and one for the door. "</strong>
      "Both have the same seats, with names only. Set where the door is under Room."
    </p>
    <button class="primary" on.click={Window.print()}>
      <Icon name={icons.printer}/>"Print both charts"
    </button>
  </div>
  <div class="previews"><Sheets/></div>
}

pub view Sheets() {
  for viewpoint in Viewpoint.all {
    <PrintedSheet
      title={store.class.name}
      viewpoint={viewpoint}
      sheet={printout.sheet(store.chart, viewpoint)}
    />
  }
}
