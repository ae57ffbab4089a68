// The hull in three dimensions, with the selection lit up in its grades' colors.
import extra/zoomable { Zoomable }
import ../drawing/hull_scene { Camera, Scene }
import ../drawing/shapes
import ../rules/units { Id }
import ../selection
import ../store
import ./marks { CenterMark, GradeKey, Plate }

var turn = 16
var spread = 30

pub view HullPicture() {
  live scene = Scene(store.current.hull, Camera { turn: @turn, spread: @spread })
  live lit = pieces_in(selection.part)

  <section class="hull blueprint dark" aria-label="Hull">
    <Zoomable label="The hull">
      <svg
        viewBox="0 0 {hull_scene.width} {hull_scene.height}"
        role="img"
        aria-label="The hull's pieces, grouped by stage"
      >
        for face in shapes.lit_last(@scene.faces, piece => @lit.has(piece))
            key (face.piece, face.index) {
          <Plate
            face={face}
            is_dim={not @lit.has(face.piece)}
            on.click={selection.select(face.piece)}
          />
        }
        if @scene.center is some(center) {
          <CenterMark at={center}/>
        } else {
          <text x="50%" y="50%">"Add a piece to the outline, and it's drawn here."</text>
        }
      </svg>
    </Zoomable>
    <footer>
      <GradeKey/>
      <label>"Pull apart" <input type="range" min="0" max="100" value={edit @spread}/></label>
      <label>"Turn" <input type="range" min="-180" max="180" value={edit @turn}/></label>
    </footer>
  </section>
}

fn pieces_in(part: Id) -> Set<Id> {
  job = store.results.job(part) else return Set.of([part])
  Set.of(job.stage.pieces().map(piece => piece.id))
}
