import test_tabs { css, open_tab, wait }

with test_tabs

const screens: List<Text> = [
  "/", "/parties/3", "/parties/4?show=bills", "/parties/3/print", "/summary", "/rates", "/house",
]

test "clicking and typing at random never breaks a screen" {
  set_time_limit(4m)
  open_tab(screens[each(0..screens.size)]).run_random_steps(60)
}

test "an unknown address leads back to the front desk" {
  tab = open_tab("/nowhere")
  tab.click("Back to the front desk")
  expect tab.address() == "/"
}

test "every screen fits a phone" {
  tab = open_tab("/")
  tab.resize(360, 740)
  for address in screens {
    tab.visit(address)
    expect not tab.overflows_horizontally(css("html"))
  }
}

test "on a phone, picking a night brings its explanation into sight" {
  tab = open_tab("/parties/3")
  tab.resize(360, 740)
  tab.click("Claire Moreau, 23 Feb")
  wait(1s)
  expect 0.0 < tab.bounding_box(css(".verdict")).y < 600.0
}
