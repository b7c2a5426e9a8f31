// Random clicks, keys and reloads.
import test_tabs { open_tab }
import ./helpers/naming { misname_to_pair }

with test_tabs

test "random use never breaks the page" {
  set_time_limit(120s)
  tab = open_tab("/")
  tab.run_random_steps(150)
}

test "random use of Name it never breaks the page" {
  set_time_limit(120s)
  tab = open_tab("/")
  _ = misname_to_pair(tab)
  tab.run_random_steps(80)
}
