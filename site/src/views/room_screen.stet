// Where the teacher makes the plan match her classroom.
import icons { Icon }
import widgets/toasts
import ../rules/floor { Point }
import ../rules/frame { Frame }
import ../rules/furnishing { Alteration }
import ../rules/room { Desk, Door, Room, Style }
import ../rules/wording
import ../store
import ./plan { NameCard, Plan, Spot, desk_size }

live room = store.chart.room
live frame = Frame(@room)

fn alter(alteration: Alteration) {
  store.change(class => furnishing.alter(edit class.chart, alteration)) catch refusal {
    toasts.show(wording.explain_room_refusal(refusal))
  }
}

fn try_style(style: Style) {
  store.try_style(style) catch refusal { toasts.show(wording.explain_room_refusal(refusal)) }
}

pub view RoomScreen() {
  <div class="workspace">
    <section class="stage">
      <div class="pick-bar">
        <p>
          "Click a desk to take it away, or to put it back."
          if @room.style == :rows { <small>"The round buttons open and close aisles."</small> }
        </p>
      </div>
      <div class="scroller"><RoomPlan/></div>
    </section>
    <aside><RoomPanel/></aside>
  </div>
}

view RoomPlan() {
  <Plan room={@room} frame={@frame} role="group" aria-label="Room plan">
    for desk in @room.places() key desk { <PlaceButton desk={desk}/> }
    for pupil in store.chart.pupils {
      <NameCard class="moving" room={@room} frame={@frame} desk={pupil.desk} name={pupil.name}/>
    }
    if @room.style == :rows {
      for column in 0..@room.columns - 1 { <AisleButton column={column}/> }
    }
  </Plan>
}

view PlaceButton(desk: Desk) {
  verb = if @room.has(desk) { "Take away" } else { "Put back" }

  <Spot frame={@frame} at={floor.center(@room, desk)} size={desk_size}>
    <button
      class="plain"
      class.gap={not @room.has(desk)}
      aria-label="{verb} {wording.place(desk)}"
      on.click={alter(:toggle_desk(desk))}
    >
      if not @room.has(desk) { <Icon name={icons.plus}/> }
    </button>
  </Spot>
}

view AisleButton(column: Int) {
  x = (floor.left_edge(@room, column) + floor.desk_width + floor.left_edge(@room, column + 1)) / 2
  is_open = @room.has_aisle_after(column)

  <Spot frame={@frame} at={Point { x, y: @frame.far_corner.y - 46 }} size={Point { x: 40, y: 40 }}>
    <button
      class="plain aisle"
      aria-label="Aisle after seat {column + 1}"
      aria-pressed={is_open}
      on.click={alter(:toggle_aisle(column))}
    >
      <Icon name={if is_open { icons.fold_horizontal } else { icons.unfold_horizontal }}/>
    </button>
  </Spot>
}

table nouns_for(style: Style) -> (Str, Str) {
  :rows            => ("Desks across", "Rows")
  :pairs           => ("Pairs across", "Rows")
  :fours or :sixes => ("Tables across", "Rows of tables")
}

view RoomPanel() {
  (across, deep) = nouns_for(@room.style)
  desks = @room.desks().size.with_noun("desk", "desks")

  <section class="panel">
    <h2>"{desks} for {store.chart.pupils.size.with_noun("pupil", "pupils")}"</h2>
    <div class="styles" role="group" aria-label="Layout">
      for style in Style.all {
        <button aria-pressed={style == @room.style} on.click={try_style(style)}>
          <StyleSketch style={style}/>{style.label}
        </button>
      }
    </div>
    <Stepper
      label={across}
      count={@room.columns / @room.style.group_columns}
      fewer={:widen(-1)}
      more={:widen(1)}
    />
    <Stepper
      label={deep}
      count={@room.rows / @room.style.group_rows}
      fewer={:deepen(-1)}
      more={:deepen(1)}
    />
    <label>
      "Where the door is"
      <select value={@room.door} on.change={alter(:move_door(value))}>
        for door in Door.all { <option value={door.name}>{door.label}</option> }
      </select>
    </label>
    <p class="muted">
      if @room.has_tables() {
        "Pupils at the same table are neighbors. Those at other tables aren’t."
      } else {
        "Neighbors sit side by side, or one directly behind the other. An aisle parts them."
      }
    </p>
  </section>
}

view StyleSketch(style: Style) {
  sample = Room { style, columns: 4, rows: if style == :sixes { 3 } else { 2 } }
  corner = floor.far_corner(sample)

  <svg viewBox="{corner.x / 2 - 270} {corner.y / 2 - 100} 540 228" aria-hidden="true">
    for desk in sample.desks() key desk {
      at = floor.center(sample, desk)
      <rect x={at.x - 46} y={at.y - 32} width="92" height="64" rx="10"/>
    }
  </svg>
}

view Stepper(label: Str, count: Int, fewer: Alteration, more: Alteration) {
  <div class="stepper">
    <span>{label}</span>
    <StepButton label="{label}: fewer" icon={icons.minus} alteration={fewer}/>
    <output aria-label={label}>{count}</output>
    <StepButton label="{label}: more" icon={icons.plus} alteration={more}/>
  </div>
}

view StepButton(label: Str, icon: icons.Drawing, alteration: Alteration) {
  <button
    class="icon"
    aria-label={label}
    disabled={furnishing.altered(@room, alteration) is none}
    on.click={alter(alteration)}
  >
    <Icon name={icon}/>
  </button>
}
