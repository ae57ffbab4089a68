// One hook's load, against its limit.
import ../rules/lifting { Hook }
import ../rules/survey { Hoist }

pub view Gauge(hoist: Hoist, hook: Hook) {
  live load = hoist.check.load(hook)
  live limit = hoist.crane.limit(hook)
  live percent = (@load.units * 100 / @limit.units).clamp(0, 100)

  <div class="gauge" class.over={hoist.is_at_fault(hook)}>
    if hoist.check.verdict == :tips {
      <b>"Can't hang level"</b>
    } else {
      <span><b>"{@load} t"</b>" of {@limit} t"</span>
      <div class="track"><div class="fill" style.width="{@percent}%"></div></div>
    }
  </div>
}
