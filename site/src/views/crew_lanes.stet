// One crew's part of the timeline: its share, and a lane for each of its jobs.
import icons { Icon }
import ../rules/diary
import ../rules/jobs { Job, Turn }
import ../rules/plan { Plan }
import ../rules/power { kw }
import ../rules/reasons
import ../rules/setup { Crew }
import ../rules/telling { Told }
import ../rules/times { duration }
import ../rules/waits { Wait, waits_of }
import ./dialogs
import ./lanes { Lane, Scale }
import ./rename_dialog { RenameButton }

pub view CrewLanes(plan: Plan, told: List<Told>, crew: Crew, scale: Scale, is_today: Bool) {
  live share = diary.share_in(plan, crew)

  <div class="crew crew-{crew.color}">
    <div class="heading">
      <div class="name">
        <h3>{crew.name}</h3>
        if is_today { <RenameButton crew={crew}/> }
      </div>
      <p class="share">
        if @share.asked > 0 {
          <span class="gauge"><span style.width="{@share.percent()}%"></span></span>
          <b>"{@share.percent()}%"</b>
          <span class="hours">"{duration(@share.given)} of {duration(@share.asked)}"</span>
        } else {
          <span class="hours">"Not in the queue today"</span>
        }
        if crew.credit > 0 { <span class="credit">"{duration(crew.credit)} credit"</span> }
      </p>
    </div>
    for job in plan.setup.jobs_of(crew.name) {
      <JobLane plan={plan} told={told} job={job} scale={scale}/>
    }
  </div>
}

view JobLane(plan: Plan, told: List<Told>, job: Job, scale: Scale) {
  <Lane scale={scale} data-job={job.name}>
    view label() {
      <button
        class="plain job"
        aria-label="Change {job.name}"
        disabled={plan.now == times.midnight}
        on.click={dialogs.open(:job(job))}
      >
        <b>{job.name}<Icon name={icons.pencil}/></b>
        <small>{machines_and_draw(job)}</small>
        if plan.setup.why_impossible(job) is not none {
          <strong>"Too much for this supply"</strong>
        }
      </button>
    }
    for wait in waits_of(plan, told, job) key wait.span.until {
      <WaitBar wait={wait} scale={scale}/>
    }
    for turn in plan.turns_of(job.id) key turn.span.from { <TurnBar turn={turn} scale={scale}/> }
  </Lane>
}

fn machines_and_draw(job: Job) -> Text {
  names = job.machines.map(machine => machine.name).join(" + ")
  "{names} · {kw(job.machines.sum(machine => Int(machine.draw.running)))}"
}

view TurnBar(turn: Turn, scale: Scale) {
  live description =
    "{if turn.is_pinned { "Pinned for " } else { "" }}{turn.span.label()}: {reasons.places(turn)}"
  live is_over = turn.span.until <= scale.now

  <button
    class="turn"
    aria-label={@description}
    aria-disabled={@is_over}
    data-tip={@description}
    on.click={
      if not @is_over {
        dialogs.open(if turn.is_pinned { :unpin(turn) } else { :pin(turn) })
      }
    }
    class.pinned={turn.is_pinned}
    style.left="{scale.left(turn.span.from)}%"
    style.width="{scale.width(turn.span)}%"
  >
    if turn.is_pinned { <Icon name={icons.pin}/> }
    for plug in turn.plugs key plug.outlet { <span class="outlet">{plug.outlet}</span> }
    <span class="time">{turn.span.label()}</span>
  </button>
}

view WaitBar(wait: Wait, scale: Scale) {
  live description = "Waiting {wait.span.label()}. {wait.cause} {wait.detail}"

  <div
    class="wait"
    role="img"
    tabindex="0"
    aria-label={@description}
    data-tip={@description}
    style.left="{scale.left(wait.span.from)}%"
    style.width="{scale.width(wait.span)}%"
  ></div>
}
