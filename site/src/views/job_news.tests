import test_tabs { BrowserTab, css, open_tab }

with test_tabs

const places = [
  ("/", ".entry:has([aria-label='Told: Welders'])"),
  ("/?screen=crews&crew=Welders", ".news"),
]

fn with_outlet_1_dead() -> BrowserTab {
  tab = open_tab("/")
  for step in ["Mark dead: outlet 1", "Go ahead"] { tab.click(step) }

  tab
}

test "each change has its own line under its job's name, in the list and on the crew's screen" {
  set_time_limit(120s)
  tab = with_outlet_1_dead()
  for (address, place) in places {
    tab.visit(address)
    expect tab.texts(css("{place} :is(dt, dd)")) == [
      "Weld the stairs",
      "For 08:30–09:00, Fume extractor moves from outlet 1 to outlet 4.",
      "Lost 09:00–10:00.",
      "For 12:00–13:00, Fume extractor moves from outlet 1 to outlet 4.",
      "For 13:00–14:00, Fume extractor moves from outlet 1 to outlet 3.",
    ]
    boxes = tab.bounding_boxes(css("{place} :is(dt, dd)"))
    expect every at in 1..boxes.size { boxes[at - 1].y + boxes[at - 1].height <= boxes[at].y }
  }
}

// These times come early in their lines, so only very narrow windows would wrap them by chance.
test "no time is split across lines, on a phone or on anything narrower" {
  set_time_limit(120s)
  tab = with_outlet_1_dead()
  for (address, place) in places {
    tab.visit(address)
    for width in [390, 180] {
      tab.resize(width, 800)
      times = tab.bounding_boxes(css("{place} .span"))
      expect times.size == 4 and times.all(box => box.height < 30.0)
    }
  }
}
