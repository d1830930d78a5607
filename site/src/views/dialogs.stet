// Which of the foreman's dialogs is open.
import ../changes
import ../rules/jobs { Job, Turn }
import ../state
import ./job_dialog { JobDialog }
import ./next_day_dialog { NextDayDialog }
import ./pin_dialog { PinDialog, UnpinDialog }
import ./supply_dialog { SupplyDialog }

pub type Form = job(Job?) | pin(Turn?) | unpin(Turn) | next_day | limits

var current: Form? = none

pub fn open(form: Form) { @current = form }

pub fn close() { @current = none }

pub view OpenDialog() {
  form = @current else return

  match form {
    :job(job) => <JobDialog key={job?.id} job={job}/>
    :pin(turn) => <PinDialog turn={turn}/>
    :unpin(turn) => <UnpinDialog pin={turn}/>
    :next_day => <NextDayDialog/>
    :limits => <SupplyDialog
      key="limits"
      title="The generator's limits"
      supply={state.plan.setup.supply}
      round={state.plan.setup.round}
      on.save={
        if await changes.make(:set_supply(value.0, value.1), "The limits are saved.") { close() }
      }
    />
  }
}
