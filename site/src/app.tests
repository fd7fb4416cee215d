import test_tabs { wait }
import ./helpers { open_workshop, shell_at }

with test_tabs

test "the page opens with the tortoises on the move" {
  tab = open_workshop()
  expect shell_at(tab, 615.0, 300.0) == :mabel
  wait(4s)
  expect shell_at(tab, 615.0, 320.0) is none
  expect shell_at(tab, 785.0, 305.0) == :mabel
}
