// The page as a whole. Each of its parts has a file of tests beside this one, and helpers/ has what
// they share.
import test_tabs
import ./helpers/steps { open_voyage }

with test_tabs

test "clicking about at random never breaks the page" {
  set_time_limit(300s)
  tab = open_voyage(each(3, 4))
  tab.set_frame_rate(2)
  tab.run_random_steps(60)
}
