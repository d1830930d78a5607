// Gives a crew another name.
import icons { Icon }
import ../changes
import ../rules/renaming { Refusal }
import ../rules/setup { Crew, longest_name }
import ../state
import ./dialogs
import ./fields { FormDialog }

pub view RenameButton(crew: Crew) {
  <button class="ghost icon" aria-label="Rename {crew.name}" on.click={dialogs.open(:rename(crew))}>
    <Icon name={icons.pencil}/>
  </button>
}

pub view RenameDialog(crew: Crew) {
  var name = crew.name
  var has_tried = false

  <FormDialog
    title="Rename this crew"
    accept="Save the name"
    is_small={true}
    problems={[if @has_tried { problem_with(crew, @name) } else { none }]}
    on.accept={if changes.rename_crew(crew, @name) { dialogs.close() } else { @has_tried = true }}
  >
    <label>
      "Name"
      <input aria-label="Name" autofocus maxlength={longest_name} value={edit @name}/>
      <small>"It keeps its turns, its jobs and its credit."</small>
    </label>
  </FormDialog>
}

fn problem_with(crew: Crew, typed: Str) -> Text? {
  _ = renaming.checked(state.site, crew, typed) catch refusal { return in_words(refusal) }
  none
}

fn in_words(refusal: Refusal) -> Text {
  match refusal {
    :crew_has_gone => "This crew has been changed in another tab. Please start again."
    :blank => "Give the crew a name."
    :too_long => "A name has {longest_name} characters at most."
    :taken(rival) =>
      "Another crew, today or in Week, is called “{rival}”. Two crews can't share a name."
  }
}
