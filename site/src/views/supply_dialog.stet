// The limits of the generator, its phases and its outlets.
import icons { Icon }
import ../changes
import ../rules/entries { Mistake, PowerEntry }
import ../rules/limits { Limits }
import ../rules/power { Circuit, Wiring }
import ../rules/relabeling { RowsChanged }
import ../rules/sample
import ../rules/setup { Round, Setup }
import ../rules/supply_entry { OutletEntry, SupplyEntry }
import ../state
import ./dialogs
import ./fields { FormDialog, PowerFields }

pub table Purpose | title: Str {
  new_site        | "Enter your own generator's limits"
  change          | "The generator's limits"
}

pub view SupplyDialog(purpose: Purpose) {
  var entry = SupplyEntry.from(setup_for(purpose))
  var chosen_round = setup_for(purpose).round
  var has_tried = false
  var refusal: Text? = none

  // `problem_with` explains each failure for as long as it's true, so none is kept here.
  fn try_to_save() {
    @has_tried = true
    await save(@entry.checked(setup_for(purpose), @chosen_round)) catch _ {}
  }

  fn save(limits: Limits) {
    if purpose == :new_site {
      return state.start_own_site(Setup { supply: limits.supply, round: limits.round })
    }

    @refusal = none
    verdict = await changes.make(
      :set_supply(limits),
      "The limits are changed.",
      once_saved: "The limits are saved.",
    )
    @refusal = dialogs.conclude(verdict)
  }

  <FormDialog
    title={purpose.title}
    accept="Save the limits"
    problems={[
      @refusal,
      if @has_tried { problem_with(@entry, setup_for(purpose), @chosen_round) } else { none },
    ]}
    on.accept={await try_to_save()}
  >
    <p class="muted">
      "Running is what each part can carry all day, and starting is what it can bear for a moment. To allow no extra for surges, make the two the same."
    </p>
    <fieldset class="entry-rows">
      <legend>"Generator and phases"</legend>
      <CircuitRow circuit={:generator} limit={edit @entry.generator}/>
      <CircuitRow circuit={:l1} limit={edit @entry.l1}/>
      <CircuitRow circuit={:l2} limit={edit @entry.l2}/>
      <CircuitRow circuit={:l3} limit={edit @entry.l3}/>
    </fieldset>
    <fieldset class="entry-rows">
      <legend>"Outlets"</legend>
      for at, outlet in @entry.outlets {
        <OutletRow
          outlet={edit @entry.outlets[at]}
          number={at + 1}
          on.remove={@entry.outlets.retain(other => other.row != outlet.row)}
        />
      }
      <small>"At 230 V, a 16 A outlet carries about 3.6 kW, or 11 kW if it's 3-phase."</small>
      <button type="button" class="small" on.click={@entry.add_outlet()}>
        <Icon name={icons.plus}/>"Add an outlet"
      </button>
    </fieldset>
    <label>
      "When power is short, it changes hands"
      <select value={edit @chosen_round}>
        for choice in Round.all { <option value={choice.name}>{choice.label}</option> }
      </select>
    </label>
  </FormDialog>
}

fn setup_for(purpose: Purpose) -> Setup {
  if purpose == :new_site { Setup { supply: sample.supply } } else { state.plan.setup }
}

fn problem_with(entry: SupplyEntry, current: Setup, round: Round) -> Text? {
  _ = entry.checked(current, round) catch failure {
    return match failure {
      RowsChanged(_) => "Another tab has relabelled, added or removed an outlet since this form was opened. Cancel, and open Limits again."
      Mistake(mistake) => mistake.message
    }
  }

  none
}

view CircuitRow(circuit: Circuit, edit limit: PowerEntry) {
  <div class="entry-row">
    <b>{circuit.label}</b>
    <PowerFields power={edit @limit} owner={circuit.in_sentence}/>
  </div>
}

view OutletRow(edit outlet: OutletEntry, number: Int, on.remove) {
  <div class="entry-row">
    <label class="half">
      "Label" <input aria-label="Label: row {number}" maxlength="4" value={edit @outlet.label}/>
    </label>
    <label class="half">
      "Phase"
      <select aria-label="Phase: row {number}" value={edit @outlet.wiring}>
        for wiring in Wiring.all { <option value={wiring.name}>{wiring.label}</option> }
      </select>
    </label>
    <PowerFields power={edit @outlet.limit} owner="row {number}"/>
    <button
      type="button"
      class="ghost icon"
      aria-label="Remove row {number}"
      on.click={on.remove()}
    >
      <Icon name={icons.x}/>
    </button>
  </div>
}
