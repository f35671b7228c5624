// A pupil from above. The figure's size shows their height, and it holds a pencil in their
// writing hand.
import ../rules/floor
import ../rules/pupil { Height, Pupil }
import ../rules/room { Room, Wall }

table degrees_toward(wall: Wall) -> Int {
  :front => 0
  :right => 90
  :back  => 180
  :left  => -90
}

table scale_for(height: Height) -> F64 {
  :short   => 0.8
  :average => 1.0
  :tall    => 1.2
}

pub view Figure(room: Room, pupil: Pupil, ...g) {
  at = floor.head(room, pupil.desk)
  angle = degrees_toward(room.facing(pupil.desk))
  scale = scale_for(pupil.notes.height)

  // Steps of 137 degrees round the color wheel seldom come back to the same hue.
  <g
    class="figure"
    role="presentation"
    style.--hue={pupil.id % 360 * 137}
    style.transform="translate({at.x}px, {at.y}px) rotate({angle}deg) scale({scale})"
    ...
  >
    <g transform="scale({if pupil.notes.is_left_handed { -1 } else { 1 }} 1)">
      <path class="pencil" d="M24 -27 L35 -16"/>
      <path class="arms" d="M-21 -14 L-19 2 L16 3 L31 -5 L28 -19"/>
    </g>
    <ellipse cy="3" rx="22" ry="11"/>
    <circle r="12"/>
  </g>
}
