// Which of the foreman's dialogs is open.
import ../rules/jobs { Job, Turn }
import ./job_dialog { JobDialog }
import ./next_day_dialog { NextDayDialog }
import ./pin_dialog { PinDialog, UnpinDialog }

pub type Form = job(Job?) | pin(Turn?) | unpin(Turn) | next_day

var current: Form? = none

pub fn open(form: Form) { @current = form }

pub fn close() { @current = none }

pub view OpenDialog() {
  form = @current else return

  match form {
    :job(job) => <JobDialog key={job?.id} job={job}/>
    :pin(turn) => <PinDialog turn={turn}/>
    :unpin(turn) => <UnpinDialog pin={turn}/>
    :next_day => <NextDayDialog/>
  }
}
