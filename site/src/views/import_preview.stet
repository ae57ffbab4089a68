// The counts and the buttons stay in sight, and only the names scroll.
import widgets/dialog
import ../preview { Preview, Topic }
import ../words

pub view ImportPreview(preview: Preview, on.apply, on.cancel) {
  <dialog.AlertDialog class="import" aria-label="Import this outline?" on.close={on.cancel()}>
    <h2>"Import this outline?"</h2>
    <dl class="weights">
      <div>
        <dt>"Finished hull"</dt>
        <dd>"{words.weight(preview.weight_before)} → {words.weight(preview.weight_after)}"</dd>
      </div>
      <div>
        <dt>"Steel to cancel"</dt>
        <dd class.danger={preview.to_cancel > 0}>
          if preview.to_cancel > 0 { {words.exact_tonnes(preview.to_cancel)} } else { "Nothing" }
        </dd>
      </div>
    </dl>
    <div class="counts">
      for topic in Topic.all {
        count = preview.count(topic)
        <button
          class="small"
          class.alarm={topic.is_warning and count > 0}
          disabled={count == 0}
          on.click={Window.scroll_to("import-{topic.name}")}
        >
          "{topic.label} " <b>{count.with_commas()}</b>
        </button>
      }
    </div>
    <div class="names scrolls" tabindex="0" role="group" aria-label="What changes" autofocus>
      for topic in Topic.all {
        items = preview.items.get(topic) else continue
        <section id="import-{topic.name}">
          <h3>{topic.title}</h3>
          <ul>
            for at, item in items key at row_height 30 {
              <li class="item"><span>{item.name}</span><small>{item.note}</small></li>
            }
          </ul>
        </section>
      }
    </div>
    <footer>
      <button on.click={on.cancel()}>"Cancel"</button>
      <button class="primary" on.click={on.apply()}>"Apply"</button>
    </footer>
  </dialog.AlertDialog>
}
