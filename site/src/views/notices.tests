// A notice never lies over a form or a question, where a tap that's meant for one could hit it.
import test_tabs { BrowserTab, css, open_tab }
import ./own_site { open_own_site, sawing }

with test_tabs

fn is_covered(tab: BrowserTab, target: Str) -> Bool {
  notices = css(".toast, #notices")
  tab.is_visible(notices)
    and tab.bounding_boxes(notices)
      .any(it => tab.bounding_boxes(target).any(box => box.overlaps(it)))
}

test "on a phone, a job is saved just after an outlet is marked dead, and the outlet stays dead" {
  set_time_limit(120s)
  (width, height) = each((390, 844), (360, 740))
  tab = open_own_site([sawing("Tilers", 2, 10, 12)])
  tab.resize(width, height)
  tab.tap("Mark dead: outlet 1")
  expect tab.is_visible("Undo")
  tab.tap("Change Tilers")
  tab.type("Needs power for", "1 h")
  tab.scroll_by(css("dialog h2"), 0.0, 2000.0)
  expect not is_covered(tab, css("dialog form button"))
  tab.tap("Save and replan")
  expect tab.texts(css(".share .hours")) == ["1 h of 1 h"]
  expect tab.texts(css(".dead .marking b")) == ["1"]
}
