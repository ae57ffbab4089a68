// A block as it hangs under the crane, seen square on to the line of the hooks.
import ../rules/lifting { Direction, Hook, Lift }
import ../rules/outline { Stage }
import ../rules/units { Coordinate, Meters }
import ./shapes { Bounds, Face, Fit, Point, meters }

pub const width = 480.0

const frame = Bounds { low: Point { x: 70.0, y: 122.0 }, high: Point { x: 410.0, y: 252.0 } }

// `top` is how far down the picture the slings meet the block.
pub data Scene { faces: List<Face>, center: Point?, top: F64, fit: Fit }

pub fn Scene.new(stage: Stage, center: Point?, lift: Lift) -> Scene {
  middle = center else Point {}
  solid = stage.pieces().flat_map(piece => shapes.faces(piece))
  faces = solid.map(face => face.moved(corner => project(corner, lift.direction, middle)))

  top = -Bounds(solid.flat_map(face => face.corners)).high.z
  hooks = Hook.all.map(hook => Point { x: meters(lift.position(hook)), y: top })
  fit = Fit(Bounds(faces.flat_map(face => face.corners) + hooks), frame)
  Scene {
    faces: shapes.back_to_front(faces).map(face => face.moved(corner => fit.place(corner))),
    center: center.map(point => fit.place(project(point, lift.direction, middle))),
    top: fit.place(hooks[0]).y,
    fit,
  }
}

// Depth is drawn on a slant. The plane through the hooks and the center of gravity stays to scale.
fn project(point: Point, direction: Direction, center: Point) -> Point {
  (along, away) = match direction {
    :along => (point.x, point.y - center.y)
    :across => (point.y, center.x - point.x)
  }

  Point { x: along + away * 0.3, y: -point.z - away * 0.22, z: along * 0.3 + point.z * 0.22 - away }
}

pub fn Scene.x_of(self, position: Coordinate) -> F64 { @fit.place(Point { x: meters(position) }).x }

// The place on the block that's drawn at `x`, to the nearest 10 cm, and within the crane's legs.
pub fn Scene.position_at(self, x: F64) -> Coordinate {
  along = (x.clamp(frame.low.x, frame.high.x) - @fit.origin.x) / @fit.scale
  Meters.units((along * 10.0).round().to_int_clamped(-10_000, 10_000) * 10)
}
