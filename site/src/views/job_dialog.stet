// Adds a job, as for a latecomer, or changes one.
import icons { Icon }
import text_search
import widgets/combobox { Combobox }
import ../changes
import ../rules/edits { Edit }
import ../rules/entries { JobEntry, MachineEntry }
import ../rules/jobs { Job }
import ../rules/power { Machine, kw }
import ../rules/reasons
import ../rules/sample
import ../rules/setup { Setup, longest_name }
import ../rules/times { hour, midnight, quarter }
import ../state
import ./dialogs
import ./fields { DurationField, FormDialog, PowerFields, TimeField }

pub view JobDialog(job: Job?) {
  var entry = if job is some(existing) { JobEntry.of_job(existing) } else { blank_entry() }
  var filled_from: Setup? = if job is none { none } else { state.plan.setup }
  var has_tried = false
  var refusal: Text? = none
  live crews = state.plan.setup.crews
    .map(crew => crew.name)
    .filter(name => text_search.contains(name, @entry.crew))

  fn save() {
    @has_tried = true
    saved = job_from(@entry) catch _ { return }
    await make(
      :save_job(saved),
      notice_for(saved, "on the plan"),
      once_saved: notice_for(saved, "saved"),
    )
  }

  // The form doesn't follow the plan, so another tab may have changed its job since it was opened.
  fn make(change: Edit, notice: Str, once_saved: Str? = none) {
    @refusal = none
    verdict = if @filled_from is some(seen) and change.is_overtaken(seen, state.plan.setup) {
      changes.refuse(:overtaken)
    } else {
      await changes.make(change, notice, once_saved: once_saved)
    }

    @refusal = dialogs.conclude(verdict)
  }

  <FormDialog
    title={if job is none { "Add a job" } else { "Change this job" }}
    accept="Save and replan"
    problems={[@refusal, if @has_tried { mistake_in(@entry) } else { none }]}
    on.accept={await save()}
  >
    <div class="side-by-side">
      <label>
        "Crew"
        <Combobox
          aria-label="Crew"
          maxlength={longest_name}
          placeholder="Pick one, or type a new one"
          text={@entry.crew}
          options={@crews}
          on.input={@entry.crew = value}
          on.pick={@entry.crew = value}
        >
          view row(name) { {name} }
        </Combobox>
      </label>
      <label>"Work" <input maxlength="60" placeholder="Optional" value={edit @entry.name}/></label>
    </div>
    <fieldset class="entry-rows">
      <legend>"Machines that run together"</legend>
      for at, machine in @entry.machines {
        // allow(old-index): A row writes only as it's typed in or picked from, and never after a wait.
        <MachineRow
          machine={edit @entry.machines[at]}
          number={at + 1}
          can_remove={@entry.machines.size > 1}
          on.remove={@entry.machines.retain(other => other.row != machine.row)}
        />
      }
      <small>
        "Take the figures from the machine's plate, as the suggested ones are only typical. If it has no starting surge, enter the same figure twice."
      </small>
      <button
        type="button"
        class="small"
        disabled={@entry.machines.size >= jobs.max_linked_machines}
        on.click={@entry.add_machine()}
      >
        <Icon name={icons.link}/>"Link another machine"
      </button>
    </fieldset>
    <div class="side-by-side">
      <DurationField
        label="Needs power for"
        minutes={edit @entry.minutes}
        longest={max(state.hours.length(), @entry.until - @entry.from)}
      />
      <TimeField
        label="Any time from"
        minute={edit @entry.from}
        earliest={min(state.plan.now, job?.window.from else midnight)}
        latest={midnight - quarter}
      />
      <TimeField
        label="Until"
        minute={edit @entry.until}
        earliest={max(state.plan.now, quarter)}
        latest={midnight}
      />
    </div>
    if job is some(existing) {
      <DropButton job={existing} on.drop={await make(:drop_job(existing.id), value)}/>
    }
  </FormDialog>
}

fn blank_entry() -> JobEntry {
  from = max(state.next_quarter, state.hours.from)
  until = if from < state.hours.until { state.hours.until } else { min(from + hour, midnight) }
  JobEntry { minutes: min(2 * hour, until - from), from, until }
}

fn job_from(entry: JobEntry) -> Job {
  entry.checked(state.plan, state.site.today.told, state.site.earlier)
}

fn mistake_in(entry: JobEntry) -> Text? {
  _ = job_from(entry) catch mistake { return mistake.message }
  none
}

fn notice_for(job: Job, news: Str) -> Text {
  obstacle = state.plan.setup.why_impossible(job) else return "“{job.name}” is {news}."
  "“{job.name}” is {news}, but it can't run. {reasons.of_obstacle(obstacle)}"
}

view MachineRow(edit machine: MachineEntry, number: Int, can_remove: Bool, on.remove) {
  live suggestions =
    known_machines().filter(known => text_search.contains(known.name, @machine.name))

  <div class="entry-row">
    <label class="wide">
      "Machine"
      <Combobox
        aria-label="Machine {number}"
        maxlength="40"
        text={@machine.name}
        options={@suggestions}
        on.input={@machine.name = value}
        on.pick={@machine = MachineEntry.from(@machine.row, value)}
      >
        view row(known) { "{known.name}, {kw(known.draw.running)}" }
      </Combobox>
    </label>
    <PowerFields power={edit @machine.draw} owner="machine {number}"/>
    <label class="tick">
      <input
        type="checkbox"
        aria-label="3-phase: machine {number}"
        checked={edit @machine.is_three_phase}
      />
      "3-phase"
    </label>
    <button
      type="button"
      class="ghost icon"
      aria-label="Remove machine {number}"
      disabled={not can_remove}
      on.click={on.remove()}
    >
      <Icon name={icons.x}/>
    </button>
  </div>
}

// The figures that were last entered for a machine take the place of the typical ones.
fn known_machines() -> List<Machine> {
  entered =
    state.site.days().flat_map(day => day.plan.setup.jobs.flat_map(job => job.machines.list()))
  Map
    .of(sample.machines() + entered, machine => (machine.name, machine))
    .values()
    .sorted_by(machine => machine.name)
}

// `on.drop` is given the notice to show.
view DropButton(job: Job, on.drop: Text) {
  live has_run = jobs.minutes_given(state.plan.turns, job.id, before: state.plan.now) > 0
  live notice = "“{job.name}” is {if @has_run { "finished" } else { "removed" }}."

  <div>
    <button type="button" class="small" on.click={await on.drop(@notice)}>
      if @has_run {
        <Icon name={icons.check}/>"They've finished: free the rest"
      } else {
        <Icon name={icons.trash}/>"Remove this job"
      }
    </button>
  </div>
}
