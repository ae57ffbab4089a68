// The planner's outline. Pieces are joined in stages, and stages in larger stages, up to the hull.
// It's a real tree, so a piece can't be in two stages or in none, and no stage can be inside
// itself.
import ./lifting { Lift }
import ./units {
  Coordinate, Id, Kilograms, LeadTime, Length, Name, PlanDate, Thickness, WorkingDays,
}

// These are the classification societies' grades of hull steel.
pub table Grade | label: Str | usual_lead_time: Int {
  a             | "A"        | 35
  b             | "B"        | 35
  d             | "D"        | 42
  e             | "E"        | 56
  ah32          | "AH32"     | 49
  dh32          | "DH32"     | 56
  eh32          | "EH32"     | 70
  ah36          | "AH36"     | 49
  dh36          | "DH36"     | 63
  eh36          | "EH36"     | 77
}

// As on a ship's drawings, x runs forward from the stern, y to port of the centerline, and z up
// from the keel.
pub type Axis = x | y | z
pub data Position { x: Coordinate, y: Coordinate, z: Coordinate }

// A piece's form affects no weight or date. A plate has one side of length zero.
pub type Contour = square | bow | stern
pub data Form { length: Length, breadth: Length, height: Length, contour: Contour = :square }

pub const usual_form = Form { length: 10, breadth: 3, height: 0 }

pub data Steel { kilograms: Kilograms, grade: Grade, thickness: Thickness }

// `position` is the piece's own center of gravity, in the finished hull. While its steel is on
// order, `kept_lead_time` is the one that it was ordered with, which marking.stet sees to.
pub data Piece {
  key id: Id,
  name: Name,
  steel: Steel,
  position: Position,
  form: Form,
  ordered_on: PlanDate? = none,
  kept_lead_time: LeadTime? = none,
}

// `lift` is how a crane carries the stage away once it's finished, if one does.
pub data Stage {
  key id: Id,
  name: Name,
  days: WorkingDays,
  lift: Lift? = none,
  parts: List<Part> = [],
}

pub type Part = piece(Piece) | stage(Stage)

pub fn Position.centimeters(self, axis: Axis) -> Int {
  claim result == [@x, @y, @z][Int(axis)].units

  match axis {
    :x => @x.units
    :y => @y.units
    :z => @z.units
  }
}

pub fn Part.id(self) -> Id {
  claim if self is :piece(piece) { result == piece.id }
  claim if self is :stage(stage) { result == stage.id }

  match self {
    :piece(piece) => piece.id
    :stage(stage) => stage.id
  }
}

pub fn Part.name(self) -> Str {
  match self {
    :piece(piece) => piece.name
    :stage(stage) => stage.name
  }
}

pub fn Part.pieces(self) -> List<Piece> {
  match self {
    :piece(piece) => [piece]
    :stage(stage) => stage.pieces()
  }
}

// Every piece in the stage, at any depth, in the outline's order.
pub fn Stage.pieces(self) -> List<Piece> {
  claim result == pieces_in(self)

  var found = List<Piece>()
  for part in @parts {
    match part {
      :piece(piece) => found.push(piece)
      :stage(inner) => found.append(inner.pieces())
    }
  }

  found
}

// The stage itself and then every stage in it, in the outline's order.
pub fn Stage.stages(self) -> List<Stage> {
  claim result == stages_in(self)

  var found: List<Stage> = [self]
  for at, part in @parts {
    invariant found == [self] + @parts[..at].flat_map(done => stages_of(done))

    if part is :stage(inner) { found.append(inner.stages()) }
  }

  found
}

pub fn Stage.edit_pieces(edit self, change: fn(Piece) -> Piece) {
  claim pieces_in(self) == pieces_in(old self).map(change)
  claim has_same_frame(self, old self)

  for edit part in @parts {
    match edit part {
      :piece(piece) => piece = change(piece)
      :stage(inner) => inner.edit_pieces(change)
    }
  }

  proof changes_add_up(old @parts, @parts, change)
}

proof fn changes_add_up(was: [Part], now: [Part], change: fn(Piece) -> Piece) {
  require was.size == now.size
  require every at, part in was { pieces_of(now[at]) == pieces_of(part).map(change) }
  claim now.flat_map(part => pieces_of(part)) == was.flat_map(part => pieces_of(part)).map(change)

  if was.size > 0 {
    changes_add_up(was[..was.size - 1], now[..now.size - 1], change)
  }
}

pub fn Stage.edit_stage(edit self, id: Id, change: fn(edit Stage)) {
  if @id == id { return change(edit self) }
  for edit part in @parts {
    if edit part is :stage(inner) { inner.edit_stage(id, change) }
  }
}

pub spec fn pieces_in(stage: Stage) -> [Piece] { stage.parts.flat_map(part => pieces_of(part)) }

pub spec fn pieces_of(part: Part) -> [Piece] {
  match part {
    :piece(piece) => [piece]
    :stage(stage) => stage.parts.flat_map(inner => pieces_of(inner))
  }
}

pub spec fn stages_in(stage: Stage) -> [Stage] {
  [stage] + stage.parts.flat_map(part => stages_of(part))
}

pub spec fn stages_of(part: Part) -> [Stage] {
  match part {
    :piece(_) => []
    :stage(stage) => [stage] + stage.parts.flat_map(inner => stages_of(inner))
  }
}

// Whether two stages are the same, apart from what's in them.
pub spec fn is_like(one: Stage, other: Stage) -> Bool {
  Stage { ..one, parts: other.parts } == other
}

// Whether two outlines have the same stages, with pieces in the same places.
pub spec fn has_same_frame(one: Stage, other: Stage) -> Bool {
  is_like(one, other) and one.parts.size == other.parts.size and every at in 0..one.parts.size {
    match one.parts[at] {
      :piece(_) => other.parts[at] is :piece(_)
      :stage(inner) => other.parts[at] is :stage(twin) and has_same_frame(inner, twin)
    }
  }
}

// This is anything that can be added up over an outline. A claim about every Measure covers weight,
// balance and the pieces themselves at once.
pub type Measure = weight | moment(Axis) | copies(Piece)

pub spec fn amount(piece: Piece, measure: Measure) -> Int {
  match measure {
    :weight => piece.steel.kilograms
    :moment(axis) => piece.steel.kilograms * piece.position.centimeters(axis)
    :copies(other) => if piece == other { 1 } else { 0 }
  }
}

pub spec fn part_total(part: Part, measure: Measure) -> Int {
  match part {
    :piece(piece) => amount(piece, measure)
    :stage(stage) => stage.parts.sum(inner => part_total(inner, measure))
  }
}

pub spec fn total(stage: Stage, measure: Measure) -> Int {
  stage.parts.sum(part => part_total(part, measure))
}

// This is anything that can be counted among an outline's parts, at any depth.
pub type Tally = with_id(Id) | joined(part: Id, stage: Id) | stages_like(Stage)

// `parent` is the stage that the part is joined in.
pub spec fn part_tally(part: Part, parent: Id, sought: Tally) -> Int {
  claim result >= 0

  is_counted = match sought {
    :with_id(id) => part.id() == id
    :joined(id, stage) => part.id() == id and parent == stage
    :stages_like(other) => part is :stage(stage) and is_like(stage, other)
  }

  Int(is_counted) + match part {
    :piece(_) => 0
    :stage(stage) => stage.parts.sum(inner => part_tally(inner, stage.id, sought))
  }
}

// The stage itself isn't counted.
pub spec fn tally(stage: Stage, sought: Tally) -> Int {
  claim result >= 0

  stage.parts.sum(part => part_tally(part, stage.id, sought))
}
