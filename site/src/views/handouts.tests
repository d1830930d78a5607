import test_tabs { BrowserTab, css, open_tab, wait }
import ../rules/fixtures { big_pump, hours, job_of, setup_with }
import ../rules/setup { Setup }
import ./filling_in { add_hoist }
import ./reading { copied_link, in_job }
import ./small_site { open_small_site }

with test_tabs

fn link_for(foreman: BrowserTab, crew: Str) -> Text {
  foreman.click("Crews")
  foreman.click(css("h2", text: crew))
  foreman.click("Copy a link for their phones")
  copied_link(foreman)
}

test "a link shows the same screen on a phone that has none of the foreman's data" {
  foreman = open_small_site(now: 435)
  phone = open_tab(link_for(foreman, "Tilers"), browser: "phone")
  expect phone.texts(css(".headline")) == ["Wait until 08:00"]
  for part in ["main header", "article", ".fairness"] {
    expect phone.texts(css(part)) == foreman.texts(css(part))
  }

  expect foreman.is_visible("Plan") and not phone.is_visible("Plan")
}

test "a link from a real site follows the phone's clock, and never offers yesterday's turns" {
  set_time_limit(120s)
  foreman = open_tab("/")
  for step in ["Set up your own", "Save the limits"] { foreman.click(step) }

  add_hoist(foreman, crew: "Müller & Sons #2", from: "09:15")
  link = link_for(foreman, "Müller & Sons #2")
  foreman.close()

  phone = open_tab(link, browser: "phone")
  expect phone.texts(css(".headline")) == ["Wait until 09:15"]
  wait(16m)
  expect phone.texts(css(".headline")) == ["Power on until 11:15"]
  phone.close()
  wait(24h)
  next_day = open_tab(link, browser: "phone")
  expect next_day.is_visible("Monday is over") and next_day.count(css(".plugs")) == 0
}

test "a link that was cut short says so" {
  link = link_for(open_small_site(), "Tilers")
  expect open_tab(link.first_bytes(200), browser: "phone").is_visible("This link is damaged")
}

fn three_pumps() -> Setup {
  crews = ["Concreters", "Screeders", "Plasterers"]
  setup_with(List.filled_by(3, id => job_of(id, crews[id], [big_pump], 60, hours(10, 12))))
}

const too_many_pumps = "Running this would take the generator to 18 kW, and its limit is 16 kW."

test "a crew with no turn is told why before its hours begin, on its screen and in its link" {
  foreman = open_small_site(now: 540, setup: three_pumps())
  phone = open_tab(link_for(foreman, "Plasterers"), browser: "phone")
  for tab in [foreman, phone] {
    expect tab.texts(css(".headline")) == ["No turn today"]
    expect tab.texts(css(".why")) == [
      "10:00–11:00 It's the turn of Concreters. {too_many_pumps}",
      "11:00–12:00 It's the turn of Screeders. {too_many_pumps}",
    ]
  }
}

test "whatever else leaves a job with no turn, its crew is told, before its hours and during them" {
  set_time_limit(5m)
  var setup = three_pumps(), steps = List<Text>()
  reason = match each("pin", "dead outlets", "weak supply") {
    "pin" => {
      steps = [in_job("Job 0", ".turn"), "Pin it"]
      "“Job 0” is pinned for 10:00–11:00. It's the turn of Concreters."
    }
    "dead outlets" => {
      steps = ["Mark dead: outlet 7", "Mark dead: outlet 8"]
      "An outlet needs fixing first."
    }
    else => {
      setup.supply.generator.running = 8000
      "This is too much for the supply, even by itself."
    }
  }

  foreman = open_small_site(now: each(0, 599, 600), setup: setup)
  for step in steps { foreman.click(step) }

  phone = open_tab(link_for(foreman, "Plasterers"), browser: "phone")
  for tab in [foreman, phone] { expect tab.texts(css(".why b")).first() == reason }
}

const sample_warning = "This is the sample week, and not a real site's plan."

test "a link from the sample says that it's from the sample" {
  phone = open_tab(link_for(open_tab("/"), "Tilers"), browser: "phone")
  expect phone.is_visible("Power on until 09:00") and phone.is_visible(sample_warning)
}

test "every screen that a crew sees says so while it shows the sample, and only then" {
  set_time_limit(120s)
  foreman = open_tab("/")
  for step in ["Set up your own", "Save the limits"] { foreman.click(step) }

  add_hoist(foreman, crew: "Tilers")
  screens = [open_tab("/?screen=crews"), open_tab("/?screen=crews&crew=Tilers")]
  for is_sample in [false, true] {
    if is_sample {
      for step in ["My site", "Look at the sample week"] { foreman.click(step) }
    }

    phone = open_tab(link_for(foreman, "Tilers"), browser: "phone")
    for tab in screens.list() + [phone] { expect tab.is_visible(sample_warning) == is_sample }
  }
}

const sent_link: [u8] = embed "../rules/golden/sent_link.txt"

test "a link that an earlier version made still opens" {
  phone = open_tab("/?handout#{sent_link.utf8_lossy().trim()}")
  expect phone.texts(css("h1, .headline, .plugs .number"))
    == ["Tilers", "Power on until 12:00", "Outlet 2"]
}
