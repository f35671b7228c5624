// The parts that every plan of the room is drawn from. The furniture is SVG, and the names and
// buttons are HTML on top of it.
import ../rules/floor { Point, desk_depth, desk_width }
import ../rules/frame { Frame }
import ../rules/room { Desk, Room }
import ./lettering { letter_size, smallest_letters }

pub const desk_size = Point { x: desk_width, y: desk_depth }
const chair_size = Point { x: 38, y: 38 }
const teachers_desk_size = Point { x: 112, y: 48 }

// `drawing` is more SVG, which goes over the furniture and under the children.
pub view Plan(room: Room, frame: Frame, drawing: view(), children: view(), ...div) {
  size = frame.size()
  <div class="plan" style.--across={size.x} style.--down={size.y} ...>
    <svg viewBox="0 0 {size.x} {size.y}" aria-hidden="true">
      <rect class="floor" x="3" y="3" width={size.x - 6} height={size.y - 6} rx="14"/>
      <Landmarks room={room} frame={frame}/>
      for desk in room.desks() key desk {
        (head, middle) = (floor.head(room, desk), floor.center(room, desk))
        <Block class="chair" at={frame.place(head)} size={chair_size} rx="12"/>
        <Block class="desk" at={frame.place(middle)} size={frame.turn(desk_size)} rx="5"/>
      }
      drawing()
    </svg>
    children()
  </div>
}

view Block(at: Point, size: Point, ...rect) {
  <rect x={at.x - size.x / 2} y={at.y - size.y / 2} width={size.x} height={size.y} .../>
}

view Landmarks(room: Room, frame: Frame) {
  board = floor.board(room).toward(:back, 13)
  board_size = Point { x: min(frame.far_corner.x / 2, 340), y: 26 }
  door = floor.door(room).toward(room.door.wall, -13)
  door_size = if room.door.wall == :back { Point { x: 80, y: 26 } } else { Point { x: 26, y: 80 } }
  teacher = floor.teachers_desk(room)

  <Landmark class="board" label="Board" frame={frame} at={board} size={board_size}/>
  <Landmark class="door" label="Door" frame={frame} at={door} size={door_size}/>
  <Landmark class="teacher" label="Teacher" frame={frame} at={teacher} size={teachers_desk_size}/>
}

view Landmark(label: Str, frame: Frame, at: Point, size: Point, ...g) {
  (middle, turned) = (frame.place(at), frame.turn(size))
  angle = if turned.y > turned.x { -90 } else { 0 }
  <g ...>
    <Block at={middle} size={turned} rx="5"/>
    <text transform="translate({middle.x} {middle.y}) rotate({angle})">{label}</text>
  </g>
}

// Puts its children over a part of the floor.
pub view Spot(frame: Frame, at: Point, size: Point, children: view(), ...div) {
  (middle, turned) = (frame.place(at), frame.turn(size))
  <div
    class="spot"
    style.--x={middle.x}
    style.--y={middle.y}
    style.--width={turned.x}
    style.--height={turned.y}
    ...
  >
    children()
  </div>
}

pub view NameCard(room: Room, frame: Frame, desk: Desk, name: Str, children: view(), ...Spot) {
  letters = letter_size(name, frame.turn(desk_size).x)
  <Spot frame={frame} at={floor.center(room, desk)} size={desk_size} ...>
    <span class="name" class.crammed={letters == smallest_letters} style.--letters={letters}>
      {name}
    </span>
    children()
  </Spot>
}
