// Which of the foreman's dialogs is open.
import ../changes { Verdict }
import ../rules/jobs { Job, Turn }
import ../rules/setup { Crew }
import ../state
import ./afresh_dialog { AfreshDialog }
import ./job_dialog { JobDialog }
import ./move_day_dialog { MoveDayDialog }
import ./next_day_dialog { NextDayDialog }
import ./pin_dialog { PinDialog, UnpinDialog }
import ./rename_dialog { RenameDialog }
import ./supply_dialog { SupplyDialog }

pub type Form =
  | job(Job?)
  | rename(Crew)
  | pin(Turn?)
  | unpin(Turn)
  | afresh
  | next_day
  | move_day
  | limits
  | new_site

var current: Form? = none

pub fn open(form: Form) { @current = form }

pub fn close() { @current = none }

// Closes the form if its change was made. If that was refused, returns what the form should say.
pub fn conclude(verdict: Verdict) -> Text? {
  if verdict is :made { close() }
  if verdict is :refused(why) { why.message } else { none }
}

// If another tab moves on to a new day or site, what's in a form mustn't be saved there.
task close_when_the_day_changes {
  restart on state.day_shown

  close()
}

pub view OpenDialog() {
  form = @current else return

  match form {
    :job(job) => <JobDialog key={job?.id} job={job}/>
    :rename(crew) => <RenameDialog key={crew.name} crew={crew}/>
    :pin(turn) => <PinDialog turn={turn}/>
    :unpin(turn) => <UnpinDialog pin={turn}/>
    :afresh => <AfreshDialog/>
    :next_day => <NextDayDialog/>
    :move_day => <MoveDayDialog/>
    :new_site => <SupplyDialog key="new" purpose={:new_site}/>
    :limits => <SupplyDialog key="limits" purpose={:change}/>
  }
}
