// The marks that the pictures share.
import ../drawing/shapes { Face, Point }
import ../rules/outline { Grade }
import ../store

pub view Plate(face: Face, is_dim: Bool = false, ...polygon) {
  <polygon
    class="plate grade-{face.grade.name}"
    role="presentation"
    class.dim={is_dim}
    style.--light="{face.light}%"
    points={face.points()}
    ...
  />
}

// This is the usual symbol for a center of gravity.
pub view CenterMark(at: Point) {
  <g class="center" transform="translate({at.x} {at.y})">
    <circle r="8"/>
    <path d="M0 0H8A8 8 0 0 0 0 -8V8A8 8 0 0 1 -8 0Z"/>
  </g>
}

pub view GradeKey() {
  <ul class="key" aria-label="Steel grades">
    for grade in Grade.all if store.results.needs.any(need => need.piece.steel.grade == grade) {
      <li><span class="swatch grade-{grade.name}"></span>{grade.label}</li>
    }
  </ul>
}
