// Says why a lift fails, and offers the single changes that would let it pass.
import ../changes
import ../rules/lifting { Hook }
import ../rules/regroup { Place }
import ../rules/remedies
import ../rules/survey { Hoist, Job }
import ../words

const most_offloads = 2

pub view Advice(job: Job, hoist: Hoist) {
  live slid = remedies.slide_hooks(job, hoist)
  live offloads = if job.next is none { [] } else { remedies.offloads(job, hoist) }

  <section class="advice" aria-label="Putting the lift right">
    <p>
      <b>{fault(hoist)}</b>
      if @slid is none and @offloads.is_empty() {
        " No single change was found that's enough. Split the stage, or use a larger crane."
      } else {
        " Any one of these lets the lift pass."
      }
    </p>
    if @slid is some(lift) {
      <button class="small" on.click={changes.set_lift(job.stage.id, lift)}>
        "Slide the hooks to {lift.hook_a} m and {lift.hook_b} m"
      </button>
    }
    for offload in @offloads[..min(most_offloads, @offloads.size)] {
      <button
        class="small"
        data-tip="It's then joined in the next stage, after this lift"
        on.click={changes.move(offload.part, Place { into: job.next else return })}
      >
        "Leave off {offload.name} ({words.weight(offload.kilograms)})"
      </button>
    }
  </section>
}

fn fault(hoist: Hoist) -> Text {
  if hoist.check.verdict == :tips { return "The center of gravity isn't between the hooks." }
  Hook.all
    .filter(hook => hoist.is_at_fault(hook))
    .map(hook => "{hook.label} is {hoist.check.load(hook) - hoist.crane.limit(hook)} t over.")
    .join(" ")
}
