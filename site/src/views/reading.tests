// What page tests read off the screen.
import test_tabs { BrowserTab, css }

pub fn in_job(name: Str, selector: Str) -> Text { css("[data-job='{name}'] {selector}") }

pub fn turn_times(tab: BrowserTab, job: Str) -> List<Text> { tab.texts(in_job(job, ".time")) }

pub fn turns(tab: BrowserTab, job: Str) -> List<Text> {
  (times, outlets) = (tab.texts(in_job(job, ".time")), tab.texts(in_job(job, ".outlet")))
  List.filled_by(times.size, at => "{times[at]} at {outlets[at]}")
}

// Each crew that's listed, followed by what's said of it: each job's name, and then its lines.
pub fn listed(tab: BrowserTab) -> List<Text> {
  lines = tab.texts(css(".entry :is(h3, p, dt, dd)"))
  expect tab.is_visible("Nobody to tell") == lines.is_empty()
  lines
}

// What the open form says is wrong.
pub fn problem(tab: BrowserTab) -> Text { tab.texts(css(".problem")).join("") }

// The address of the link that was last copied.
pub fn copied_link(tab: BrowserTab) -> Text { "/?{(tab.copied() else "").cut('?').1 else ""}" }
