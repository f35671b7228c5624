// Turns a room's floor so that it's drawn as seen from one of its walls.
import ./floor { Point }
import ./room { Room, Wall }

// `near` is the wall that the viewer stands at, which is drawn along the bottom.
pub data Frame { far_corner: Point, near: Wall }

pub fn Frame.new(room: Room, near: Wall = :back) -> Frame {
  Frame { far_corner: floor.far_corner(room), near }
}

// Where a point of the floor is on the drawing, from its top left corner.
pub fn Frame.place(self, point: Point) -> Point {
  opposite = @far_corner.minus(point)
  match @near {
    :back => point
    :front => opposite
    :left => Point { x: point.y, y: opposite.x }
    :right => Point { x: opposite.y, y: point.x }
  }
}

// The width and height on the drawing of something that has this width and depth on the floor.
pub fn Frame.turn(self, size: Point) -> Point {
  if @near is :left | :right { Point { x: size.y, y: size.x } } else { size }
}

pub fn Frame.size(self) -> Point { @turn(@far_corner) }

// A drawing is never a mirror image, so whoever is on a pupil's right is drawn on their right.
pub proof fn never_mirrors(frame: Frame, eye: Point, ahead: Point, other: Point) {
  claim floor.rightward(frame.place(eye), frame.place(ahead), frame.place(other))
    == floor.rightward(eye, ahead, other)
}

// Whatever is nearer the viewer's wall is lower on the drawing.
pub proof fn viewer_is_at_bottom(frame: Frame, a: Point, b: Point) {
  claim (frame.place(a).y > frame.place(b).y) == match frame.near {
    :front => a.y < b.y
    :back => a.y > b.y
    :left => a.x < b.x
    :right => a.x > b.x
  }
}
