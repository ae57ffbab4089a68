// The plans that undo and redo go back to.
import extra/undo
import ./rules/plan { Plan }

var steps = undo.History<Plan>.new(max_steps: 200)
pub live can_undo = @steps.can_undo()
pub live can_redo = @steps.can_redo()

pub fn record(was: Plan) { @steps.record(was) }

// These two return false, and leave the plan alone, if there's no step to take.
pub fn step_back(edit plan: Plan) -> Bool { @steps.undo(edit plan) }

pub fn step_forward(edit plan: Plan) -> Bool { @steps.redo(edit plan) }

pub fn clear() { @steps.clear() }
