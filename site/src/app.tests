import test_tabs { open_tab }

with test_tabs

test "random presses never break the page" {
  set_time_limit(120s)
  open_tab(each("/", "/?level=ranger&camp=5")).run_random_steps(120)
}
