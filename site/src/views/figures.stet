// The figures for the whole hull, which stay in sight.
import ../store
import ../words

pub view Figures() {
  live whole = store.results.jobs[0].mass

  <dl class="figures">
    <div id="hull-weight">
      <dt>"Finished hull"</dt>
      <dd>{words.tonnes(@whole.kilograms)}</dd>
      <dd>
        "{store.results.needs.size.with_noun("piece", "pieces")} in {store.results.jobs.size.with_noun("stage", "stages")}"
      </dd>
    </div>
    <div id="hull-center">
      <dt>"Center of gravity"</dt>
      <dd>{words.center_along(@whole)}</dd>
      <dd>{words.center_across(@whole)}</dd>
    </div>
  </dl>
}
