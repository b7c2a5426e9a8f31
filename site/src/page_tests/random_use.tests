// Random clicks, keys and reloads.
import test_tabs { open_tab }
import ./helpers/naming { open_naming_pair }

with test_tabs

test "random use never breaks the page" {
  set_time_limit(120s)
  tab = open_tab("/")
  tab.run_random_steps(150)
}

test "random use of Name it never breaks the page" {
  set_time_limit(120s)
  (tab, _, _) = open_naming_pair()
  tab.run_random_steps(80)
}
