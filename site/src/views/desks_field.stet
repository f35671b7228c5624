// A small plan, on which the desks that suit a pupil are marked.
import icons { Icon }
import ../rules/floor
import ../rules/frame { Frame }
import ../rules/lists { toggle }
import ../rules/room { Desk, Room }
import ../rules/wording
import ./plan { Plan, Spot, desk_size }

pub view DesksField(room: Room, edit marks: List<Desk>) {
  frame = Frame(room)

  <div class="field desks-field" role="group" aria-label="Suitable desks">
    <header>
      <span>
        "Suitable desks" <small role="status">{wording.describe_marks(room, @marks)}</small>
      </span>
      <button type="button" class="small" disabled={@marks.is_empty()} on.click={@marks.clear()}>
        "Clear"
      </button>
    </header>
    <Plan room={room} frame={frame}>
      for desk in room.desks() key desk {
        <Spot frame={frame} at={floor.center(room, desk)} size={desk_size}>
          <button
            type="button"
            class="plain"
            aria-label={wording.place(desk)}
            aria-pressed={@marks.has(desk)}
            on.click={toggle(edit @marks, desk)}
          >
            if @marks.has(desk) { <Icon name={icons.check}/> }
          </button>
        </Spot>
      }
    </Plan>
  </div>
}
