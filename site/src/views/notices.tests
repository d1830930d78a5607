// A notice never lies over a form or a question, where a tap that's meant for one could hit it.
import test_tabs { BrowserTab, css, open_tab }
import ../rules/fixtures { sawing }
import ./own_site { open_own_site }

with test_tabs

fn is_covered(tab: BrowserTab, target: Str) -> Bool {
  notices = css(".toast, #notices")
  tab.is_visible(notices)
    and tab.bounding_boxes(notices)
      .any(it => tab.bounding_boxes(target).any(box => box.overlaps(it)))
}

test "on a phone, a job is saved just after an outlet is marked dead, and the outlet stays dead" {
  set_time_limit(120s)
  (width, height) = each((390, 844), (360, 740))
  tab = open_own_site([sawing("Tilers", 2, 10, 12)])
  tab.resize(width, height)
  tab.tap("Mark dead: outlet 1")
  expect tab.is_visible("Undo")
  tab.tap("Change Tilers")
  tab.type("Needs power for", "1 h")
  tab.scroll_by(css("dialog h2"), 0.0, 2000.0)
  expect not is_covered(tab, css("dialog form button"))
  tab.tap("Save and replan")
  expect tab.texts(css(".share .hours")) == ["1 h of 1 h"]
  expect tab.texts(css(".dead .marking b")) == ["1"]
}

test "no notice touches any form or question, and each shows again when that has gone" {
  set_time_limit(5m)
  (width, height) = each((360, 740), (740, 360), (820, 1180))
  tab = open_tab("/")
  tab.resize(width, height)
  tab.set_storage_full(true)
  tab.click("Mark dead: outlet 5")
  for opener in [
    "Add a job", "Change Rip joists", "Rename Tilers", "Pin a turn", css(".pinned"), "Limits",
    "Share out afresh", "End the day", "Mark dead: outlet 8",
  ] {
    expect tab.is_visible("Undo") and tab.is_visible(css("#notices"))
    tab.press_in(opener, "enter")
    expect not is_covered(tab, css("dialog"))
    tab.press("escape")
  }
}

test "a form that's refused says so where it can be read, and covers none of its own buttons" {
  (first, second) = (open_own_site([sawing("Tilers", 2, 10, 12)]), open_tab("/"))
  first.resize(360, 740)
  for tab in [first, second] { tab.click("Change Tilers") }

  second.click("Remove this job")
  first.click("Save and replan")
  refusal = "Nothing was changed, since the plan has moved on. Please start again."
  expect first.is_visible(refusal) and not is_covered(first, css("dialog form button"))
  for step in ["Cancel", "Limits"] { first.click(step) }

  expect not first.is_visible(refusal)
}
