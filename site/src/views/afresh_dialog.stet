// Shows what sharing out afresh would do, and then does exactly that.
import fields as columns
import extra/data_table
import ../changes
import ../rules/diary
import ../rules/reasons
import ../rules/telling
import ../rules/times { duration }
import ../rules/undoing { Step }
import ../state
import ./dialogs
import ./fields { FormDialog }

pub data TimeRow { crew: Text, before: Text, after: Text }
pub TimeRow is columns.Fields

pub view AfreshDialog() {
  // This doesn't follow the plan, or it could change under the foreman's finger.
  var offer = Step.afresh(state.plan)
  live again = telling.to_tell_again(@offer.after, state.site.today.told)
    .map(told => told.crew_in(@offer.after).name)
  live headings = [
    data_table.column("crew", "Crew", sortable: false),
    data_table.column("before", "Before", sortable: false, width: 100, numeric: true),
    data_table.column("after", "After", sortable: false, width: 100, numeric: true),
  ]
  live table = data_table.table(rows_of(@offer), row => row.crew, @headings, is_paged: false)

  <FormDialog
    title="Share out afresh"
    accept="Use this plan"
    on.accept={
      changes.share_afresh(@offer)
      dialogs.close()
    }
  >
    <p class="muted">"This replans the rest of the day as if nobody had been told. Pins stay."</p>
    <data_table.Table table={@table} label="Each crew's time today" cards={false}/>
    <p class="outcome" role="status">
      if @again.is_empty() {
        "Nobody would need telling again."
      } else {
        "{reasons.listed(@again)} would need telling again."
      }
    </p>
  </FormDialog>
}

fn rows_of(offer: Step) -> List<TimeRow> {
  offer.before.setup.crews
    .filter(crew => not offer.before.setup.jobs_of(crew.name).is_empty())
    .map(crew => TimeRow {
      crew: crew.name,
      before: duration(diary.share_in(offer.before, crew).given),
      after: duration(diary.share_in(offer.after, crew).given),
    })
}
