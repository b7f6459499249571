import test_tabs { open_tab }
import ./reading { bounds, points_of, write }

with test_tabs

test "the can shows the answer as it was written" {
  tab = open_tab("/")
  write(tab, "L")

  // The L runs from (70, 40) to (930, 800), and the pen reaches 18 beyond that.
  expect bounds(points_of(tab, "#preview .reflection .ink")) == [52, 22, 948, 818]
}
