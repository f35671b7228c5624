// One printed page. This file doesn't import the store, so it has no way to reach a pupil's notes.
import ../rules/frame { Frame }
import ../rules/printout { Sheet, Viewpoint }
import ./plan { NameCard, Plan }

pub view PrintedSheet(title: Str, viewpoint: Viewpoint, sheet: Sheet) {
  frame = Frame(sheet.room, near: sheet.near)

  <article class="printed" data-from={viewpoint}>
    <header><h2>{title}</h2><p>{viewpoint.label}</p></header>
    <Plan room={sheet.room} frame={frame}>
      for card in sheet.cards {
        <NameCard room={sheet.room} frame={frame} desk={card.desk} name={card.name}/>
      }
    </Plan>
  </article>
}
