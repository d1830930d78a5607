// Gives another date to a day that hasn't begun.
import time { Date }
import ../rules/diary { MoveRefusal }
import ../state
import ../wall_clock
import ./dates { weekday }
import ./dialogs
import ./fields { FormDialog }

pub view MoveDayDialog() {
  var date = state.site.today.date
  live refusal = refusal_of(@date)

  <FormDialog
    title="Move {weekday(state.site.today.date)}'s plan"
    accept="Move to {weekday(@date)}"
    can_accept={@refusal is none}
    problems={[@refusal.map(in_words)]}
    on.accept={if state.move_day(@date) { dialogs.close() }}
  >
    <p class="muted">"This day hasn't begun, so its jobs, pins and credit all move with it."</p>
    <label>"Date" <input type="date" required value={edit @date}/></label>
  </FormDialog>
}

fn refusal_of(date: Date) -> MoveRefusal? {
  _ = state.site.moved_to(date, wall_clock.now) catch refusal { return refusal }
  none
}

table in_words(refusal: MoveRefusal) -> Text {
  :has_begun   => "This day has begun, and can't be moved."
  :date_gone   => "Choose a day that hasn't passed or been ended."
  :pin_is_past => "A pinned turn would already have begun. Unpin it first."
}
