// Sends a crew's screen to their own phones, and shows it there.
import browser
import icons { Icon }
import widgets/toasts
import ../rules/briefing { Briefing }
import ../rules/handout { Handout }
import ../state
import ../wall_clock
import ./crew_screen { CrewScreen, SampleWarning }

pub view CopyLinkButton(briefing: Briefing) {
  <button class="small" on.click={await copy_link(briefing)}>
    <Icon name={icons.link}/>"Copy a link for their phones"
  </button>
}

fn copy_link(briefing: Briefing) {
  sheet = Handout {
    briefing,
    date: state.site.today.date,
    made_at: state.plan.now,
    is_sample: state.is_sample,
  }

  if await Clipboard.write("{window.origin}{window.location.pathname}?handout#{sheet.packed()}") {
    toasts.show("Copied. If you change the plan, send them a new link.")
  } else {
    toasts.show("This browser wouldn't copy the link.", kind: :error)
  }
}

pub view HandoutScreen(packed: Str) {
  live unpacked = handout.unpack(packed)

  <main class="screen">
    if @unpacked is some(sheet) {
      if sheet.is_sample { <SampleWarning/> }
      <p class="sheet notice">
        <b>"This is a copy, and won't show later changes. "</b>
        "If the foreman says otherwise, go by what he says."
      </p>
      <CrewScreen
        briefing={sheet.briefing}
        date={sheet.date}
        now={sheet.minute_at(wall_clock.now)}
      />
    } else {
      <h1>"This link is damaged"</h1>
      <p>"Part of it may have been cut off. Ask the foreman to send it again."</p>
    }
  </main>
}
