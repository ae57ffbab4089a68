// Turns pieces into flat faces, and fits those into a picture. Nothing here affects a weight or a
// date.
import ../rules/mass { Mass }
import ../rules/outline { Contour, Grade, Piece }
import ../rules/units { Id, Meters }

// On the ship, this is in meters. In a picture, y runs down and z comes toward the viewer.
pub data Point { x: F64 = 0.0, y: F64 = 0.0, z: F64 = 0.0 }

// `light` is from 0 to 100.
pub data Face { piece: Id, index: Int, grade: Grade, corners: List<Point>, light: Int }

// Each contour is a path round a square whose sides run from -1 to 1.
const square_path: List<(F64, F64)> = [
  (-1.0, -1.0), (1.0, -1.0), (1.0, 1.0), (-1.0, 1.0), (-1.0, -1.0),
]

const bow_side: List<(F64, F64)> = [(-1.0, 1.0), (-0.3, 0.92), (0.3, 0.66), (0.75, 0.3), (1.0, 0.0)]
const stern_side: List<(F64, F64)> = [(1.0, 1.0), (-0.1, 0.94), (-0.75, 0.76), (-1.0, 0.5)]

pub fn meters(length: Meters) -> F64 { F64(length.units) / 100.0 }

pub fn center_of(mass: Mass) -> Point? {
  Point {
    x: meters(try mass.center(:x)),
    y: meters(try mass.center(:y)),
    z: meters(try mass.center(:z)),
  }
}

pub fn Point.plus(self, other: Point, times: F64 = 1.0) -> Point {
  Point { x: @x + other.x * times, y: @y + other.y * times, z: @z + other.z * times }
}

fn path_of(contour: Contour) -> List<(F64, F64)> {
  match contour {
    :square => square_path
    :bow => both_sides(bow_side)
    :stern => both_sides(stern_side)
  }
}

fn both_sides(port: [(F64, F64)]) -> List<(F64, F64)> {
  port + port.reversed().map(((x, y)) => (x, -y))
}

// A flat piece is one face. A tall one has walls, and a lid too unless it's a curved shell.
pub fn faces(piece: Piece) -> List<Face> {
  (at, form) = (piece.position, piece.form)
  rise = Point { z: meters(form.height) }
  floor = path_of(form.contour).map(((x, y)) => Point {
    x: meters(at.x) + x * meters(form.length) / 2.0,
    y: meters(at.y) + y * meters(form.breadth) / 2.0,
    z: meters(at.z) - rise.z / 2.0,
  })

  var sides = List<(List<Point>, Int)>()
  for i in 1..floor.size {
    (from, to) = (floor[i - 1], floor[i])
    if form.height == 0 or from == to { continue }
    sides.push(([from, to, to.plus(rise), from.plus(rise)], wall_light(from, to)))

    // A single plate's other wall would be in the same place.
    if form.length == 0 or form.breadth == 0 { break }
  }

  has_lid = form.contour == :square and form.length > 0 and form.breadth > 0
  if has_lid or sides.is_empty() { sides.push((floor.map(corner => corner.plus(rise)), 100)) }

  List.filled_by(sides.size, index => {
    (corners, light) = sides[index]
    Face { piece: piece.id, index, grade: piece.steel.grade, corners, light }
  })
}

fn wall_light(from: Point, to: Point) -> Int {
  (along, across) = ((to.x - from.x).abs(), (to.y - from.y).abs())
  (72.0 + 14.0 * along / (along + across)).to_int_clamped(0, 100)
}

pub fn Face.moved(self, place: fn(Point) -> Point) -> Face {
  Face { ..self, corners: @corners.map(corner => place(corner)) }
}

pub fn Face.points(self) -> Text {
  @corners.map(corner => "{corner.x.to_fixed(1)},{corner.y.to_fixed(1)}").join(" ")
}

// Puts the farthest first, so that nearer faces are painted over them.
pub fn back_to_front(take all: List<Face>) -> List<Face> {
  all.sort_by(
    face => (Bounds(face.corners).middle().z * 100.0).to_int_clamped(-1_000_000, 1_000_000)
  )
  all
}

// Paints the faces that are lit last, so that a piece deep in a block can still be seen.
pub fn lit_last(all: [Face], is_lit: fn(Id) -> Bool) -> List<Face> {
  all.filter(face => not is_lit(face.piece)) + all.filter(face => is_lit(face.piece))
}

pub data Bounds { low: Point, high: Point }

pub fn Bounds.new(points: [Point]) -> Bounds {
  var low = points.first() else Point {}
  var high = low
  for point in points {
    low = Point { x: min(low.x, point.x), y: min(low.y, point.y), z: min(low.z, point.z) }
    high = Point { x: max(high.x, point.x), y: max(high.y, point.y), z: max(high.z, point.z) }
  }

  Bounds { low, high }
}

fn Bounds.middle(self) -> Point { Point {}.plus(@low.plus(@high), times: 0.5) }

// Scales and centers things, keeping their proportions, so that they fill a frame.
pub data Fit { scale: F64, origin: Point }

pub fn Fit.new(content: Bounds, frame: Bounds) -> Fit {
  (size, room) =
    (content.high.plus(content.low, times: -1.0), frame.high.plus(frame.low, times: -1.0))
  scale = min(room.x / max(size.x, 1.0), room.y / max(size.y, 1.0))
  Fit { scale, origin: frame.middle().plus(content.middle(), times: -scale) }
}

pub fn Fit.place(self, point: Point) -> Point { @origin.plus(point, times: @scale) }
