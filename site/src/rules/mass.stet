// Rolls weight and balance up the outline.
import ./outline { Axis, Part, Piece, Stage, total }
import ./units { Meters }

// The moments are in kilogram-centimeters. Unlike centers of gravity, they add up with no rounding.
pub data Mass { kilograms: Int = 0, moment_x: Int = 0, moment_y: Int = 0, moment_z: Int = 0 }

pub fn Mass.moment(self, axis: Axis) -> Int {
  claim result == [@moment_x, @moment_y, @moment_z][Int(axis)]

  match axis {
    :x => @moment_x
    :y => @moment_y
    :z => @moment_z
  }
}

// The center of gravity, to the nearest centimeter. An empty stage has none.
pub fn Mass.center(self, axis: Axis) -> Meters? {
  claim (result is none) == (@kilograms <= 0)
  claim if result is some(center) {
    2 * (center.units * @kilograms - @moment(axis)).abs() <= @kilograms
  }

  if @kilograms <= 0 { return none }
  Meters.units(@moment(axis)).div(@kilograms, :half_even)
}

fn Mass.plus(self, other: Mass) -> Mass {
  Mass {
    kilograms: @kilograms + other.kilograms,
    moment_x: @moment_x + other.moment_x,
    moment_y: @moment_y + other.moment_y,
    moment_z: @moment_z + other.moment_z,
  }
}

pub fn Mass.minus(self, other: Mass) -> Mass {
  Mass {
    kilograms: @kilograms - other.kilograms,
    moment_x: @moment_x - other.moment_x,
    moment_y: @moment_y - other.moment_y,
    moment_z: @moment_z - other.moment_z,
  }
}

pub fn of_part(part: Part) -> Mass {
  match part {
    :piece(piece) => of_piece(piece)
    :stage(stage) => roll_up(stage)
  }
}

pub fn of_piece(piece: Piece) -> Mass {
  kilograms: Int = piece.steel.kilograms
  Mass {
    kilograms,
    moment_x: kilograms * piece.position.centimeters(:x),
    moment_y: kilograms * piece.position.centimeters(:y),
    moment_z: kilograms * piece.position.centimeters(:z),
  }
}

pub fn roll_up(stage: Stage) -> Mass {
  claim result.kilograms == total(stage, :weight)
  claim result.moment_x == total(stage, :moment(:x))
  claim result.moment_y == total(stage, :moment(:y))
  claim result.moment_z == total(stage, :moment(:z))

  var sum = Mass {}
  for part in stage.parts {
    match part {
      :piece(piece) => sum = sum.plus(of_piece(piece))
      :stage(inner) => sum = sum.plus(roll_up(inner))
    }
  }

  sum
}
