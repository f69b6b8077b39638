import test_tabs
import ./looking { DrawnRow, drawn_row, open_exhibit }

with test_tabs

test "the pyramid has calves at the bottom, elders on top, and cows on the left" {
  tab = open_exhibit()
  expect drawn_row(tab, 0) == DrawnRow { cows: 22, bulls: 22 }
  expect drawn_row(tab, 5) == DrawnRow { cows: 13, bulls: 11 }
  expect drawn_row(tab, 15) == DrawnRow { cows: 2, bulls: 1 }
}
