// The steel that has been taken off an order, oldest first.
import ../changes
import ../store
import ../words

pub view CancelList() {
  live lines = store.current.to_cancel

  if not @lines.is_empty() {
    <section class="to-cancel card" aria-labelledby="to-cancel">
      <h2 id="to-cancel">"To cancel at the mill"</h2>
      <ul class="list" tabindex="-1">
        // Two lines can be alike, so each goes by its place, which a second click mustn't take too.
        for at, line in @lines key at {
          batch = line.batch
          <li>
            <div id="to-cancel-{at}">
              <div class="steel">
                "{batch.grade.label}, {words.thickness(batch.thickness)}, {words.exact_tonnes(line.kilograms)}, ordered on {words.long_day(batch.ordered_on.day_number())}"
              </div>
              <small>{line.names.join(", ")}</small>
            </div>
            <button
              class="small"
              aria-describedby="to-cancel-{at}"
              on.click={if event.click_count <= 1 { changes.mark_canceled(at) }}
            >
              "Done"
            </button>
          </li>
        }
      </ul>
    </section>
  }
}
