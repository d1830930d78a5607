// The parts that the dialogs share.
import widgets/dialog
import ../rules/entries { PowerEntry }
import ../rules/times { clock, duration, quarter }
import ./dialogs

// A stray tap outside doesn't close this, since that would lose what has been entered.
pub view FormDialog(
  title: Str,
  accept: Str,
  can_accept: Bool = true,
  is_small: Bool = false,
  problems: List<Text?> = [],
  on.accept,
  children: view(),
) {
  <dialog.AlertDialog
    role="dialog"
    class="form"
    class.short={is_small}
    aria-label={title}
    on.close={dialogs.close()}
  >
    <form on.submit={await on.accept()}>
      <h2>{title}</h2>
      children()
      for at, problem in problems key at {
        if problem is some(text) { <p class="problem" role="alert">{text}</p> }
      }
      <footer>
        <button type="button" on.click={dialogs.close()}>"Cancel"</button>
        <button class="primary" disabled={not can_accept}>{accept}</button>
      </footer>
    </form>
  </dialog.AlertDialog>
}

pub view PowerFields(edit power: PowerEntry, owner: Str) {
  <label>
    "Running kW"
    <input inputmode="decimal" aria-label="Running kW: {owner}" value={edit @power.running}/>
  </label>
  <label>
    "Starting kW"
    <input inputmode="decimal" aria-label="Starting kW: {owner}" value={edit @power.starting}/>
  </label>
}

pub view TimeField(label: Str, edit minute: Int, earliest: Int, latest: Int) {
  <label>
    {label}
    <select value={edit @minute}>
      for choice in quarters(earliest, latest, @minute) {
        <option value={choice}>{clock(choice)}</option>
      }
    </select>
  </label>
}

pub view DurationField(label: Str, edit minutes: Int, longest: Int) {
  <label>
    {label}
    <select value={edit @minutes}>
      for choice in quarters(quarter, longest, @minutes) {
        <option value={choice}>{duration(choice)}</option>
      }
    </select>
  </label>
}

// What's chosen is always on offer, even if it's an odd minute or the clock has since passed it.
fn quarters(least: Int, most: Int, chosen: Int) -> List<Int> {
  var choices: List<Int> = [chosen]
  for minute in 0..=times.midnight by quarter {
    if least <= minute <= most and minute != chosen { choices.push(minute) }
  }

  choices.sorted()
}
