// The day from left to right.
import widgets/tabs
import ../rules/diary
import ../rules/names
import ../rules/plan { Plan }
import ../rules/telling { Told }
import ./crew_lanes { CrewLanes }
import ./lanes { Ruler, Scale }
import ./load_lanes { LoadLanes }
import ./outlet_lanes { OutletLanes }

type Grouping = crew | outlet

pub view Timeline(plan: Plan, told: List<Told> = [], is_today: Bool = false) {
  var grouping = Grouping.crew
  live scale = Scale { hours: diary.working_hours(plan), now: plan.now }

  <section class="sheet" aria-label="Turns">
    <header>
      <h2>"Turns"</h2>
      <p>
        "The numbers on a turn are its outlets."
        if not plan.open_jobs().is_empty() { " Tap a turn to pin it. Dots mark a wait." }
      </p>
      <tabs.Tabs
        id="turns"
        aria-label="Group the turns"
        items={Grouping.all}
        selected={@grouping}
        on.select={@grouping = value}
      >
        view label(choice) { "By {choice.name}" }
      </tabs.Tabs>
    </header>
    <tabs.Panel id="turns">
      <div>
        <Ruler scale={@scale}/>
        match @grouping {
          :crew => for crew in names.crews_in(plan) {
            <CrewLanes plan={plan} told={told} crew={crew} scale={@scale} is_today={is_today}/>
          }
          :outlet => <OutletLanes plan={plan} scale={@scale}/>
        }
        <LoadLanes plan={plan} scale={@scale}/>
      </div>
    </tabs.Panel>
  </section>
}
