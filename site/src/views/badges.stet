import icons { Icon }
import ../rules/lifting { Verdict }
import ../rules/orders { Status }

pub view VerdictBadge(verdict: Verdict) {
  if verdict == :passes {
    <span class="badge success"><Icon name={icons.check}/>{verdict.label}</span>
  } else {
    <span class="badge danger"><Icon name={icons.triangle_alert}/>{verdict.label}</span>
  }
}

pub view StatusBadge(status: Status) {
  <span
    class="badge"
    class.danger={status.is_problem}
    class.warning={status == :this_week}
    class.success={status == :placed}
  >
    {status.label}
  </span>
}
