import test_tabs { css, open_tab, wait }

with test_tabs

test "the page opens on Tuesday of the sample week, with the pour pinned" {
  tab = open_tab("/")
  expect tab.texts(css("h1")) == ["Tuesday 08:30"]
  expect tab.texts(css(".crew h3"))
    == ["Tilers", "Welders", "Carpenters", "Plasterers", "Concreters"]
  expect tab.texts(css(".pinned .time")) == ["10:00–12:00"]
}

test "every screen and form fits a phone" {
  set_time_limit(120s)
  tab = open_tab("/")
  tab.resize(360, 740)
  for form in [
    "Add a job", "Rename Tilers", "Pin a turn", "Limits", "Share out afresh", "End the day",
  ] {
    tab.click(form)
    expect not tab.overflows_horizontally(css("dialog"))
    tab.press("escape")
  }

  for query in ["plan", "crews", "crews&crew=Carpenters", "week"] {
    tab.visit("/?screen={query}")
    expect not tab.overflows_horizontally(css("html"))
  }
}

test "clicking and typing at random breaks nothing" {
  set_time_limit(5m)
  open_tab("/").run_random_steps(200)
}

test "once it has been opened, the page opens with no signal" {
  tab = open_tab("/?screen=crews")
  wait(10s)
  tab.set_network(:offline)
  tab.reload()
  expect tab.is_visible("Which crew are you?")
}
