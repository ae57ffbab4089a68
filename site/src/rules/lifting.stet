// Checks a lift on a crane's two hooks. The hooks hang straight, on a line that passes over the
// center of gravity, so the block is a beam on two supports and the nearer hook carries more.
import ./mass { Mass }
import ./outline { Axis }
import ./units { Coordinate, Id, Meters, Name, Tonnes }

// Tonnes are counted in tenths.
const kilograms_per_tenth = 100

pub type Limit = Tonnes where 0 < it <= 10_000, "Enter from 0.1 to 10,000 t."
pub type Gear = Tonnes where 0 <= it <= 1000, "Enter from 0 to 1,000 t."

pub table Hook | label: Str {
  a            | "Hook A"
  b            | "Hook B"
}

pub table Direction | label: Str     | axis: Axis {
  along             | "Fore and aft" | :x
  across            | "Side to side" | :y
}

pub data Crane { key id: Id, name: Name, limit_a: Limit, limit_b: Limit }

// `gear` is the weight of the slings and shackles on each hook.
pub data Lift {
  crane: Id,
  direction: Direction,
  hook_a: Coordinate,
  hook_b: Coordinate,
  gear: Gear,
} where hook_a != hook_b, "The hooks can't be at the same place."

// A block tips if its center of gravity isn't between the hooks.
pub table Verdict | label: Str {
  passes          | "Passes"
  overweight      | "Overweight"
  tips            | "Tips over"
}

pub data Check { load_a: Tonnes, load_b: Tonnes, verdict: Verdict }

pub fn Crane.limit(self, hook: Hook) -> Tonnes {
  if hook == :a { @limit_a } else { @limit_b }
}

pub fn Lift.position(self, hook: Hook) -> Coordinate {
  if hook == :a { @hook_a } else { @hook_b }
}

// Returns none if the hook can't go there.
pub fn Lift.with_hook(self, hook: Hook, to: Meters) -> Lift? {
  at = try Coordinate.of(to)
  match hook {
    :a => if at == @hook_b { none } else { Lift { ..self, hook_a: at } }
    :b => if at == @hook_a { none } else { Lift { ..self, hook_b: at } }
  }
}

pub fn Check.load(self, hook: Hook) -> Tonnes {
  if hook == :a { @load_a } else { @load_b }
}

pub fn check(mass: Mass, lift: Lift, crane: Crane) -> Check {
  spec moment = if lift.direction == :along { mass.moment_x } else { mass.moment_y }
  spec a = lift.hook_a.units
  spec b = lift.hook_b.units
  spec is_between = mass.kilograms * min(a, b) <= moment <= mass.kilograms * max(a, b)
  spec a_holds = holds(crane.limit_a.units - lift.gear.units, mass.kilograms, moment, a, b)
  spec b_holds = holds(crane.limit_b.units - lift.gear.units, mass.kilograms, moment, b, a)

  // The verdict is the one that exact arithmetic gives, and it agrees with the loads that are
  // shown.
  claim (result.verdict == :passes) == (is_between and a_holds and b_holds)
  claim (result.verdict == :tips) == not is_between
  claim if is_between {
    (result.verdict == :passes) == (every hook: Hook { result.load(hook) <= crane.limit(hook) })
  }

  // Each load is the gear, and the fewest tenths of a tonne that hold up that end of the block.
  claim just_holds(result.load_a.units - lift.gear.units, mass.kilograms, moment, a, b)
  claim just_holds(result.load_b.units - lift.gear.units, mass.kilograms, moment, b, a)

  // Between them, the hooks are shown to carry the whole block, and under 0.2 t more.
  spec shown = (result.load_a.units + result.load_b.units - 2 * lift.gear.units) * 100
  claim mass.kilograms <= shown < mass.kilograms + 200

  // Wherever the hooks are, a block that outweighs the whole crane never passes.
  claim if result.verdict == :passes {
    mass.kilograms <= (crane.limit_a.units + crane.limit_b.units) * kilograms_per_tenth
  }

  axis = lift.direction.axis
  span = (lift.hook_a.units - lift.hook_b.units).abs()
  on_a = leverage(mass, axis, lift.hook_a, lift.hook_b)
  on_b = leverage(mass, axis, lift.hook_b, lift.hook_a)

  // Loads are rounded up, so that rounding can never hide an overload.
  load_a = Tonnes.units(on_a.ceil_div(span * kilograms_per_tenth)) + lift.gear
  load_b = Tonnes.units(on_b.ceil_div(span * kilograms_per_tenth)) + lift.gear

  verdict: Verdict = if on_a < 0 or on_b < 0 {
    :tips
  } else if load_a > crane.limit_a or load_b > crane.limit_b {
    :overweight
  } else {
    :passes
  }

  Check { load_a, load_b, verdict }
}

// The block's moment about the other hook, which this hook has to balance.
fn leverage(mass: Mass, axis: Axis, hook: Coordinate, other: Coordinate) -> Int {
  about_other = mass.moment(axis) - mass.kilograms * other.units
  if hook > other { about_other } else { -about_other }
}

// Whether a hook that pulls so many tenths of a tonne, while the other takes the rest of the
// weight, keeps its end of the block from dropping.
spec fn holds(tenths: Int, kilograms: Int, moment: Int, hook: Int, other: Int) -> Bool {
  pull = tenths * 100
  lifting = pull * hook + (kilograms - pull) * other
  if hook > other { lifting >= moment } else { lifting <= moment }
}

spec fn just_holds(tenths: Int, kilograms: Int, moment: Int, hook: Int, other: Int) -> Bool {
  holds(tenths, kilograms, moment, hook, other)
    and not holds(tenths - 1, kilograms, moment, hook, other)
}
