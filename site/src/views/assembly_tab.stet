import ../selection
import ../store
import ./advice { Advice }
import ./hull_picture { HullPicture }
import ./lift_card { LiftCard }
import ./part_card { PartCard }

pub view AssemblyTab() {
  // This is the first lift that carries whatever is selected.
  live lifted = store.results.route(selection.stage).first_where(job => job.hoist is not none)

  <HullPicture/>
  <div class="pair">
    if @lifted is some(job) and job.stage.lift is some(lift) { <LiftCard job={job} lift={lift}/> }
    <div class="stack">
      <PartCard/>
      if @lifted is some(job) and job.hoist is some(hoist) and job.is_flagged() {
        <Advice job={job} hoist={hoist}/>
      }
    </div>
  </div>
}
