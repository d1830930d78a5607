// The day from left to right.
import ../rules/diary
import ../rules/plan { Plan }
import ./crew_lanes { CrewLanes }
import ./lanes { Ruler, Scale }

pub view Timeline(plan: Plan) {
  live scale = Scale { hours: diary.working_hours(plan), now: plan.now }

  <section class="sheet" aria-label="Turns">
    <header><h2>"Turns"</h2></header>
    <Ruler scale={@scale}/>
    for crew in diary.crews_in(plan) { <CrewLanes plan={plan} crew={crew} scale={@scale}/> }
  </section>
}
