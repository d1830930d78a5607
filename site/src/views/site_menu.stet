// Switches between the sample week and the foreman's own site.
import icons { Icon }
import widgets/dialog
import widgets/menus { Menu, MenuItem }
import ../state
import ./dialogs

pub view SiteMenu() {
  <Menu class="small">
    view label() {
      if state.is_sample { "Sample week" } else { "My site" }
      <Icon name={icons.chevron_down}/>
    }
    if not state.is_sample {
      <MenuItem on.click={state.show_own_site(false)}>"Look at the sample week"</MenuItem>
    } else if state.has_own_site {
      <MenuItem on.click={state.show_own_site(true)}>"Back to my site"</MenuItem>
    } else {
      <MenuItem on.click={dialogs.open(:new_site)}>"Set up my own site"</MenuItem>
    }
    <MenuItem on.click={Window.print()}>"Print this screen"</MenuItem>
    if state.is_sample {
      <MenuItem on.click={state.restart_sample()}>"Restart the sample"</MenuItem>
    } else {
      <MenuItem on.click={erase()}>"Erase my site"</MenuItem>
    }
  </Menu>
}

action erase() {
  skip if running

  detail = "Its limits, its days and every crew's credit will be gone for good."
  if await dialog.confirm(
    "Erase your site?",
    detail: detail,
    accept: "Erase it",
    is_destructive: true,
  ) {
    state.erase_own_site()
  }
}
