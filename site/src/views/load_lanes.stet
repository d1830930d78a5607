// The load through the day on the generator or a phase, drawn against its two limits.
import ../rules/jobs { Turn, load_at }
import ../rules/plan { Plan }
import ../rules/power { Circuit, kw }
import ../rules/times { Span }
import ./lanes { Lane, Scale }

data Step { span: Span, running: Int, starting: Int }

pub view LoadLanes(plan: Plan, scale: Scale) {
  <div class="heading">
    <h3>"Load"</h3>
    <p>
      <span><i class="running"></i>"Running"</span>
      <span><i class="starting"></i>"If everything starts at once"</span>
      <span><i class="running-limit"></i>"Running limit"</span>
      <span><i class="starting-limit"></i>"Starting limit"</span>
    </p>
  </div>
  for circuit in Circuit.all {
    <LoadLane plan={plan} circuit={circuit} scale={scale}/>
  }
}

view LoadLane(plan: Plan, circuit: Circuit, scale: Scale) {
  live steps = steps_of(plan.turns, circuit, scale.hours)
  live limit = plan.setup.supply.limit(circuit)
  live peak = @steps.map(step => step.running).max() else 0
  live peak_surge = @steps.map(step => step.starting).max() else 0

  // Hours that have passed may stand above a limit that has been lowered since.
  live percent_per_watt = 85.0 / F64(max(@limit.starting, @peak_surge))

  <Lane scale={scale} data-circuit={circuit.name}>
    view label() {
      <div class="name">
        <b>{circuit.label}</b>
        <small>"Peak {kw(@peak)} of {kw(@limit.running)}"</small>
        <small>"Starting {kw(@peak_surge)} of {kw(@limit.starting)}"</small>
      </div>
    }
    <div class="chart">
      for step in @steps key step.span.from {
        figures = "{step.span.label()}: {kw(step.running)} running, {kw(step.starting)} starting"
        <div
          class="step"
          role="img"
          tabindex="0"
          aria-label="{circuit.label}, {figures}"
          style.width="{scale.width(step.span)}%"
          data-tip={figures}
        >
          <div class="starting" style.height="{F64(step.starting) * @percent_per_watt}%"></div>
          <div class="running" style.height="{F64(step.running) * @percent_per_watt}%"></div>
        </div>
      }
      <div class="running-limit" style.bottom="{F64(@limit.running) * @percent_per_watt}%"></div>
      <div class="starting-limit" style.bottom="{F64(@limit.starting) * @percent_per_watt}%"></div>
    </div>
  </Lane>
}

fn steps_of(turns: [Turn], circuit: Circuit, hours: Span) -> List<Step> {
  jobs.steady_spans(turns, hours).map(span => Step {
    span,
    running: load_at(turns, span.from, circuit, :running),
    starting: load_at(turns, span.from, circuit, :starting),
  })
}
