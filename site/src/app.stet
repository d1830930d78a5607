// A planner that shares one generator among the trades on a building site.
import icons { Icon }
import site
import widgets/dialog
import widgets/toasts
import widgets/tooltips
import ./views/dialogs { OpenDialog }
import ./views/foreman { ForemanScreen }

const config = site.Config { base: "./" }

view Page() {
  <div class="light">
    <header class="top-bar">
      <span class="name"><Icon name={icons.zap}/>"Site Generator"</span>
    </header>
    <ForemanScreen/>
    <OpenDialog/>
    <dialog.ConfirmDialog/>
    <toasts.ToastList/>
    <tooltips.Tooltips/>
  </div>
}
