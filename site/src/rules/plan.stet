// All that a person enters: one hull, and the yard that builds it.
import ./calendar { Calendar }
import ./lifting { Crane }
import ./outline { Grade, Stage }
import ./units { Id, PlanDate }

// The mill doesn't keep the yard's holidays, so these are calendar days.
pub type LeadTime = Int where 0 <= it <= 730, "Enter from 0 to 730 days."

// `due` is the last day for work on the hull.
pub data Plan {
  hull: Stage,
  due: PlanDate,
  calendar: Calendar = Calendar {},
  cranes: List<Crane> = [],
  lead_times: Map<Grade, LeadTime> = Map(),
}

pub fn Plan.lead_time(self, grade: Grade) -> Int {
  @lead_times.get(grade) else grade.usual_lead_time
}

pub fn Plan.crane(self, id: Id) -> Crane? { @cranes.first_where(crane => crane.id == id) }
