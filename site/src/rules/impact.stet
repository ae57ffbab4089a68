// What a regrouping did to the lifts and to the steel's dates.
import ./lifting { Check, Hook }
import ./schedule { Need }
import ./support { bare_hooks }
import ./survey { Survey }
import ./units { Id }

// `after` is none if the stage was ungrouped, which takes its lift away.
pub data LiftChange {
  key stage: Id,
  name: Text,
  before: Check,
  after: Check?,
  bare_hooks: List<Hook>,
}

pub data DateChange { before: Need, after: Need }
pub data Impact { lifts: List<LiftChange> = [], dates: List<DateChange> = [] }

pub fn Impact.between(before: Survey, after: Survey) -> Impact {
  // Every lift either has the loads and the verdict that it had, or is reported.
  claim every job in before.jobs {
    if job.hoist is some(hoist) and after.job(job.stage.id)?.hoist?.check != hoist.check {
      any change in result.lifts { change.stage == job.stage.id }
    }
  }

  var impact = Impact {}
  for job in before.jobs {
    was = job.hoist?.check else continue
    now = after.job(job.stage.id)?.hoist?.check
    bare = after.job(job.stage.id).map(it => bare_hooks(it.stage)) else []

    // A piece may be the last one under a hook, and still too light to change its load.
    if now != was or bare != bare_hooks(job.stage) {
      impact.lifts.push(LiftChange {
        stage: job.stage.id,
        name: job.stage.name,
        before: was,
        after: now,
        bare_hooks: bare,
      })
    }
  }

  for need in after.needs {
    was = before.need(need.piece.id) else continue
    if was.arrive_by != need.arrive_by {
      impact.dates.push(DateChange { before: was, after: need })
    }
  }

  impact
}
