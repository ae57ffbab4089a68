// The whole hull, seen from a little above, with its blocks pulled apart.
import ../rules/mass
import ../rules/outline { Stage }
import ./shapes { Bounds, Face, Fit, Point, center_of }

pub const width = 1000.0
pub const height = 290.0

const margin = 22.0
const radians_per_degree = 0.017453292519943295
const tilt = 20.0 * radians_per_degree

// `turn` is in degrees, where 0 looks at the starboard side. `spread` is a percentage.
pub data Camera { turn: Int, spread: Int }
pub data Scene { faces: List<Face>, center: Point? }

pub fn Scene.new(hull: Stage, camera: Camera) -> Scene {
  center = center_of(mass.roll_up(hull)) else return Scene { faces: [], center: none }
  faces = pulled_apart(hull, center, Point {}, F64(camera.spread) / 100.0)
    .map(face => face.moved(corner => camera.project(corner)))

  frame = Bounds {
    low: Point { x: margin, y: margin },
    high: Point { x: width - margin, y: height - margin },
  }

  fit = Fit(Bounds(faces.flat_map(face => face.corners)), frame)
  Scene {
    faces: shapes.back_to_front(faces).map(face => face.moved(corner => fit.place(corner))),
    center: fit.place(camera.project(center)),
  }
}

// Each stage is pushed away from the center of the one that it joins, so the gaps show the
// grouping.
fn pulled_apart(stage: Stage, outer_center: Point, outer_shift: Point, spread: F64) -> List<Face> {
  center = center_of(mass.roll_up(stage)) else return []
  shift = outer_shift.plus(center.plus(outer_center, times: -1.0), times: spread)
  stage.parts.flat_map(part => match part {
    :piece(piece) => shapes.faces(piece).map(face => face.moved(corner => corner.plus(shift)))
    :stage(inner) => pulled_apart(inner, center, shift, spread)
  })
}

fn Camera.project(self, point: Point) -> Point {
  angle = F64(@turn) * radians_per_degree
  away = point.y * angle.cos() - point.x * angle.sin()
  Point {
    x: point.x * angle.cos() + point.y * angle.sin(),
    y: -point.z * tilt.cos() - away * tilt.sin(),
    z: point.z * tilt.sin() - away * tilt.cos(),
  }
}
