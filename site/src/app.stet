// A planner that shares one generator among the trades on a building site.
import icons { Icon }
import router
import site
import widgets/dialog
import widgets/toasts
import widgets/tooltips
import ./state
import ./views/crews { CrewsScreen }
import ./views/dialogs { OpenDialog }
import ./views/foreman { ForemanScreen }
import ./views/handouts { BrowserLinks, HandoutScreen, Links }
import ./views/site_menu { SiteMenu }
import ./views/week { WeekScreen }

with Links = BrowserLinks {}

const config = site.Config { base: "./", offline: site.Offline { files: ["icon.svg"] } }

// Whichever screen does it, the foreman is asked before his site is erased or a pin is disturbed.
claim before state.erase_own_site() { dialog.confirm returned true }

claim before state.change_plan(change) {
  if change is :revise(_, agreed) and not agreed.is_empty() { dialog.confirm returned true }
}

table Screen | label: Str {
  plan       | "Plan"
  crews      | "Crews"
  week       | "Week"
}

// The screen is in the query and not the path, so that any host of plain files can serve the page.
live screen = Screen.from_name(router.query("screen") else "") else Screen.plan

view Page() {
  <div class="light">
    if router.query("handout") is none {
      <Planner/>
    } else {
      <HandoutScreen packed={router.fragment()}/>
    }
    <dialog.ConfirmDialog/>
    <toasts.ToastList/>
    <tooltips.Tooltips/>
  </div>
}

view Planner() {
  <TopBar/>
  if state.is_unreadable {
    <p class="alert danger" role="alert">
      "What was saved in this browser couldn't be read, so this is the sample week."
    </p>
  }
  match @screen {
    :plan => <ForemanScreen/>
    :crews => <CrewsScreen chosen={router.query("crew")}/>
    :week => <WeekScreen/>
  }
  <OpenDialog/>
}

view TopBar() {
  <header class="top-bar">
    <span class="name">
      <Icon name={icons.zap}/><span class="wide-only">"Site Generator"</span>
    </span>
    <nav aria-label="Screens">
      for choice in Screen.all {
        <a href="?screen={choice.name}" aria-current={if choice == @screen { "page" }}>
          {choice.label}
        </a>
      }
    </nav>
    <SiteMenu/>
  </header>
}
