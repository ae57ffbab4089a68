// Whether a lift's hooks have any of its stage's steel under them.
import ./lifting { Hook, Lift }
import ./outline { Piece, Stage }

// How many pieces begin by a hook's position, how many end at or after it, and how many do both.
pub data Support { before: Int, after: Int, under: Int }

pub fn Support.new(pieces: [Piece], lift: Lift, hook: Hook) -> Support {
  (axis, at) = (lift.direction.axis, lift.position(hook).units)
  ends = pieces.map(piece => {
    size = if axis == :x { piece.form.length } else { piece.form.breadth }
    middle = piece.position.centimeters(axis)
    (middle - size.units / 2, middle + size.units / 2)
  })

  Support {
    before: ends.count(((low, _)) => low <= at),
    after: ends.count(((_, high)) => at <= high),
    under: ends.count(((low, high)) => low <= at <= high),
  }
}

pub fn Support.minus(self, other: Support) -> Support {
  Support {
    before: @before - other.before,
    after: @after - other.after,
    under: @under - other.under,
  }
}

pub fn Support.is_within_ends(self) -> Bool { @before > 0 and @after > 0 }

// Whether a hook has been left beyond the steel, or else over a gap in it.
pub fn Support.is_worse_than(self, was: Support) -> Bool {
  (was.is_within_ends() and not @is_within_ends()) or (was.under > 0 and @under == 0)
}

// Whether a hook is between the two ends of a stage's steel.
fn is_over_steel(stage: Stage, lift: Lift, hook: Hook) -> Bool {
  Support(stage.pieces(), lift, hook).is_within_ends()
}

// These get a warning, but don't fail the lift, since a yard may use a spreader beam.
pub fn bare_hooks(stage: Stage) -> List<Hook> {
  lift = stage.lift else return []
  Hook.all.filter(hook => not is_over_steel(stage, lift, hook))
}
