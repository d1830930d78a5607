// The timeline as the board sees it: who has each outlet, and when.
import ../rules/jobs { Turn }
import ../rules/plan { Plan }
import ../rules/power { Outlet, kw }
import ./lanes { Lane, Scale }

pub view OutletLane(plan: Plan, outlet: Outlet, scale: Scale) {
  <Lane scale={scale} data-outlet={outlet.label}>
    view label() {
      <div class="name">
        <b>"Outlet {outlet.label}"</b>
        <small>"{outlet.wiring.label} · {kw(outlet.limit.running)}"</small>
      </div>
    }
    for turn in turns_at_outlet(plan, outlet.label) key turn.span.from {
      plug = turn.plugs[0]
      crew = plan.setup.crew_of(turn)
      description = "{turn.span.label()} {crew.name}: {plug.machine.name}"
      <div
        class="use crew-{crew.color}"
        role="img"
        tabindex="0"
        aria-label={description}
        style.left="{scale.left(turn.span.from)}%"
        style.width="{scale.width(turn.span)}%"
        data-tip={description}
      >
        {plug.machine.name}
      </div>
    }
    if outlet.is_dead and scale.hours.rest(plan.now) is some(rest) {
      <div
        class="use dead"
        style.left="{scale.left(rest.from)}%"
        style.width="{scale.width(rest)}%"
      >
        "Dead"
      </div>
    }
  </Lane>
}

// Each turn is cut down to its one plug here, so that a linked machine's move doesn't split it.
fn turns_at_outlet(plan: Plan, outlet: Str) -> List<Turn> {
  jobs.joined(plan.turns.filter_map(turn => some(Turn {
    ..turn,
    plugs: [try turn.plug_in(outlet)],
  })))
}
