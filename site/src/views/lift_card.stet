// A stage's lift: the crane, the block, and the load on each hook. The hooks can be dragged.
import ../changes
import ../drawing/lift_scene { Scene }
import ../drawing/shapes { center_of }
import ../rules/lifting { Hook, Lift }
import ../rules/outline { Stage }
import ../rules/support
import ../rules/survey { Hoist, Job, hoist_for }
import ../rules/units { Id, Meters }
import ../selection
import ../store
import ./badges { VerdictBadge }
import ./bare_hooks { BareHooks }
import ./gauge { Gauge }
import ./marks { CenterMark, Plate }

// A drag only shows what `lift` would give. The plan isn't changed until the hook is let go.
data Drag { hook: Hook, x: F64, lift: Lift }

pub view LiftCard(job: Job, lift: Lift) {
  var drag: Drag? = none
  live scene = Scene(job.stage, center_of(job.mass), lift)
  live shown = hoist_for(store.current, job.mass, @drag?.lift else lift)

  // A drag is dropped if the lift is changed under it, as by an undo.
  task drop_stale_drag {
    restart on job.stage.id, lift

    @drag = none
  }

  fn follow(distance: F64) {
    if edit @drag is some(drag) {
      drag.x += distance
      if lift.with_hook(drag.hook, @scene.position_at(drag.x)) is some(moved) { drag.lift = moved }
    }
  }

  fn let_go() {
    if @drag.take() is some(ended) { changes.set_lift(job.stage.id, ended.lift) }
  }

  fn nudge(hook: Hook, step: Meters) {
    if lift.with_hook(hook, lift.position(hook) + step) is some(moved) {
      changes.set_lift(job.stage.id, moved)
    }
  }

  <section class="lift card" aria-label="Lift">
    <header>
      <h2>"Lift of {job.stage.name}"</h2>
      <VerdictBadge verdict={@shown.check.verdict}/>
    </header>
    <div class="hooks">
      for hook in Hook.all {
        <div>
          <small>"{hook.label}, at {@shown.lift.position(hook)} m"</small>
          <Gauge hoist={@shown} hook={hook}/>
        </div>
      }
    </div>
    <svg
      class="blueprint"
      viewBox="0 0 {lift_scene.width} 276"
      role="group"
      aria-label="The block on the crane"
      on.pointermove={follow(event.dx * lift_scene.width / event.width)}
      on.pointerup={let_go()}
      on.pointercancel={@drag = none}
      on.keydown.escape={@drag = none}
    >
      <Gantry name={@shown.crane.name}/>
      for face in shapes.lit_last(@scene.faces, piece => is_lit(piece))
          key (face.piece, face.index) {
        <Plate face={face} is_dim={not is_lit(face.piece)}/>
      }
      if @scene.center is some(center) {
        <line class="plumb" x1={center.x} x2={center.x} y1="36" y2={center.y}/>
        <CenterMark at={center}/>
      }
      for hook in Hook.all {
        <Trolley
          hook={hook}
          hoist={@shown}
          scene={@scene}
          on.pointerdown={
            if event.button == 0 {
              @drag = Drag { hook, x: @scene.x_of(lift.position(hook)), lift }
            }
          }
          on.pointermove={}
          on.keydown.left.prevent={nudge(hook, -0.1)}
          on.keydown.right.prevent={nudge(hook, 0.1)}
        />
      }
    </svg>
    <BareHooks hooks={support.bare_hooks(Stage { ..job.stage, lift: @shown.lift })}/>
    <p class="muted">"Drag a hook to shift the load. Each also carries {lift.gear} t of gear."</p>
  </section>
}

// The whole block is lit, unless one of its pieces is selected.
fn is_lit(piece: Id) -> Bool { selection.part == selection.stage or selection.part == piece }

view Gantry(name: Str) {
  <path
    class="leg"
    d="M18 36H34L44 276H36L26 80 16 276H8ZM446 36H462L472 276H464L454 80 444 276H436Z"
  />
  <rect class="girder" x="8" y="14" width="464" height="22" rx="2"/>
  <text class="crane-name" x="240" y="29.5">{name}</text>
}

view Trolley(hook: Hook, hoist: Hoist, scene: Scene, ...g) {
  live position = hoist.lift.position(hook)

  <g
    class="trolley"
    class.over={hoist.is_at_fault(hook)}
    transform="translate({scene.x_of(@position)} 0)"
    role="slider"
    tabindex="0"
    aria-label={hook.label}
    aria-valuemin="-1000"
    aria-valuemax="1000"
    aria-valuenow="{@position}"
    aria-valuetext="{@position} m"
    ...
  >
    <rect class="grip" x="-22" y="32" width="44" height={scene.top - 24.0} rx="4"/>
    <path
      class="rope"
      d="M-4 44V68M4 44V68M0 90V100L-9 {scene.top + 7.0}M0 100L9 {scene.top - 7.0}"
    />
    <rect class="carriage" x="-15" y="36" width="30" height="9" rx="2"/>
    <circle cy="78" r="13"/>
    <text y="82.5">{hook.name.upper_ascii()}</text>
  </g>
}
