import test_tabs { open_tab }

with test_tabs

test "a toddler at the keyboard can't break the page" {
  set_time_limit(5m)
  tab = open_tab("/")
  tab.set_frame_rate(4)
  tab.run_random_steps(150)
}
