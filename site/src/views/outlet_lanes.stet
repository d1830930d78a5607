// The timeline as the board sees it: who has each outlet, and when.
import ../rules/jobs { Turn }
import ../rules/plan { Plan }
import ../rules/power { Outlet, kw }
import ./lanes { Lane, Scale }

// An outlet that has been removed or relabeled keeps a lane for the turns that it had.
pub view OutletLanes(plan: Plan, scale: Scale) {
  on_the_board = plan.setup.supply.outlets.map(outlet => outlet.label)
  used = plan.turns.flat_map(turn => turn.plugs.map(plug => plug.outlet))

  for name in Set.of(on_the_board + used).keys() {
    <OutletLane plan={plan} name={name} scale={scale}/>
  }
}

view OutletLane(plan: Plan, name: Str, scale: Scale) {
  live outlet: Outlet? = plan.setup.supply.outlet(name)

  <Lane scale={scale} data-outlet={name}>
    view label() {
      <div class="name">
        <b>"Outlet {name}"</b>
        <small>{@outlet.map(it => "{it.wiring.label} · {kw(it.limit.running)}") else "Gone"}</small>
      </div>
    }
    for turn in turns_at_outlet(plan, name) key turn.span.from {
      plug = turn.plugs[0]
      crew = plan.setup.crew_of(turn)
      description = "{turn.span.label()} {crew.name}: {plug.machine.name}"
      <div
        class="use crew-{crew.color}"
        role="img"
        tabindex="0"
        aria-label={description}
        style.left="{scale.left(turn.span.from)}%"
        style.width="{scale.width(turn.span)}%"
        data-tip={description}
      >
        {plug.machine.name}
      </div>
    }
    if @outlet?.is_dead == true and scale.hours.rest(plan.now) is some(rest) {
      <div
        class="use dead"
        style.left="{scale.left(rest.from)}%"
        style.width="{scale.width(rest)}%"
      >
        "Dead"
      </div>
    }
  </Lane>
}

// Each turn is cut down to its one plug here, so that a linked machine's move doesn't split it.
fn turns_at_outlet(plan: Plan, outlet: Str) -> List<Turn> {
  jobs.joined(plan.turns.filter_map(turn => some(Turn {
    ..turn,
    plugs: [try turn.plug_in(outlet)],
  })))
}
