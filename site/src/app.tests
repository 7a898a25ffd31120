import test_tabs { open_tab }

with test_tabs

const screens: List<Text> = [
  "/", "/parties/3", "/parties/4?show=bills", "/parties/3/print", "/summary", "/rates", "/house",
]

test "clicking and typing at random never breaks a screen" {
  set_time_limit(2m)
  open_tab(screens[each(0..screens.size)]).run_random_steps(60)
}

test "an unknown address leads back to the front desk" {
  tab = open_tab("/nowhere")
  tab.click("Back to the front desk")
  expect tab.address() == "/"
}
