// Sends a crew's screen to their own phones, and shows it there.
import browser
import icons { Icon }
import widgets/toasts
import ../changes
import ../rules/briefing { Briefing }
import ../rules/diary { Day }
import ../rules/handout { Handout }
import ../rules/setup { Crew }
import ../rules/sites { DayShown }
import ../rules/telling { Told }
import ../wall_clock
import ./crew_screen { CrewScreen, SampleWarning }

// This is a port so that a test can have the browser refuse.
pub port Links {
  put_on_clipboard(link: Str) within forever -> copied | refused
}

pub data BrowserLinks {}

pub BrowserLinks is Links {
  fn put_on_clipboard(self, link: Str) -> Links.put_on_clipboard {
    if await Clipboard.write(link) { :copied } else { :refused }
  }
}

pub view CopyLinkButton(today: Day, shown_for: DayShown, crew: Crew, is_in_a_list: Bool = false) {
  <button
    class.small={not is_in_a_list}
    aria-label={if is_in_a_list { "Copy link: {crew.name}" }}
    on.click={await copy_link(today, shown_for, crew)}
  >
    <Icon name={icons.link}/>
    if is_in_a_list { "Copy link" } else { "Copy a link for their phones" }
  </button>
}

// The crew is told what's in the link, even if the plan changes while the browser is copying it.
fn copy_link(today: Day, shown_for: DayShown, crew: Crew) {
  sheet = Handout {
    briefing: Briefing(today, crew),
    date: shown_for.date,
    made_at: today.plan.now,
    is_sample: shown_for.is_sample,
  }

  shown = Told(today.plan, crew.name)
  link = "{window.origin}{window.location.pathname}?handout#{sheet.packed()}"
  if await Links.put_on_clipboard(link) is :copied {
    changes.tell([shown], shown_for)
    toasts.show("Copied. If their turns change, Plan will list them again.")
  } else {
    toasts.show("This browser wouldn't copy the link.", kind: :error)
  }
}

pub view HandoutScreen(packed: Str) {
  live unpacked = handout.unpack(packed)

  <main class="screen">
    if @unpacked is some(sheet) {
      if sheet.is_sample { <SampleWarning/> }
      <p class="sheet notice">
        <b>"This is a copy, and won't show later changes. "</b>
        "If the foreman says otherwise, go by what he says."
      </p>
      <CrewScreen
        briefing={sheet.briefing}
        date={sheet.date}
        now={sheet.minute_at(wall_clock.now)}
      />
    } else {
      <h1>"This link is damaged"</h1>
      <p>"Part of it may have been cut off. Ask the foreman to send it again."</p>
    }
  </main>
}
