// The page as a whole. Each of its rules is tested in page_tests/, in the file for its subject.
import test_tabs
import ./page_tests/helpers/playing { Player }

with test_tabs

test "random clicks and keys never break the page" {
  set_time_limit(120s)
  Player().tab.run_random_steps(60)
}
