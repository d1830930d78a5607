// The generator's panel as it should look at this minute.
import ../changes
import ../rules/jobs { load_at }
import ../rules/plan { Plan }
import ../rules/power { Circuit, Outlet, in_kilowatts, kw }

pub view Board(plan: Plan) {
  <section class="board" aria-label="The generator now">
    <div class="meters">
      for circuit in Circuit.all { <Meter plan={plan} circuit={circuit}/> }
    </div>
    <ul>
      for outlet in plan.setup.supply.outlets { <Socket plan={plan} outlet={outlet}/> }
    </ul>
  </section>
}

view Meter(plan: Plan, circuit: Circuit) {
  live load = load_at(plan.running_now(), plan.now, circuit, :running)
  live limit = plan.setup.supply.limit(circuit).running

  <b>{circuit.label}</b>
  <div class="meter"><div style.width="{100.0 * F64(@load) / F64(@limit)}%"></div></div>
  <span class="reading">"{in_kilowatts(@load)} of {kw(@limit)}"</span>
}

view Socket(plan: Plan, outlet: Outlet) {
  live turn = plan.running_now().first_where(turn => turn.uses(outlet.label))
  live crew = @turn.map(turn => plan.setup.crew_of(turn))

  <li
    class="socket crew-{@crew?.color else 0}"
    class.in-use={@turn is not none}
    class.dead={outlet.is_dead}
  >
    <div class="marking"><b>{outlet.label}</b><span>{outlet.wiring.label}</span></div>
    <SocketFace outlet={outlet} is_in_use={@turn is not none}/>
    <div class="user">
      if @turn?.plug_in(outlet.label) is some(plug) and @crew is some(crew) {
        <b>{crew.name}</b>
        <span>{plug.machine.name}</span>
      } else {
        <b>
          if outlet.is_dead { "Dead" } else { "Free" }
        </b>
      }
    </div>
    verdict = if outlet.is_dead { "fixed" } else { "dead" }
    <button
      class="small"
      aria-label="Mark {verdict}: outlet {outlet.label}"
      on.click={await toggle_dead(outlet)}
    >
      "Mark {verdict}"
    </button>
  </li>
}

fn toggle_dead(outlet: Outlet) {
  news = if outlet.is_dead { "is back in use" } else { "is dead" }
  _ = await changes.make(
    :set_dead(outlet.label, not outlet.is_dead),
    "Outlet {outlet.label} {news}. The rest of the day is replanned.",
  )
}

view SocketFace(outlet: Outlet, is_in_use: Bool) {
  live pin_count = if outlet.wiring == :three_phase { 5 } else { 3 }

  <svg viewBox="-30 -28 60 62" aria-hidden="true">
    <circle class="rim" r="24"/>
    for pin in 0..@pin_count {
      <circle class="hole" cy="12" r="3.5" transform="rotate({360 * pin / @pin_count})"/>
    }
    if is_in_use {
      <g class="plug">
        <rect x="-5" y="16" width="10" height="18" rx="2"/>
        <circle r="20"/>
        <path d="M2-12-8 2h6l-1 10L8-3H1z"/>
      </g>
    }
    if outlet.is_dead { <path class="tape" d="M-20-20 20 20M20-20-20 20"/> }
  </svg>
}
