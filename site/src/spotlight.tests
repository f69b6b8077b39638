import test_tabs { TestColor, css, wait }
import ./looking {
  cell_color, cell_point, chart, drawn_row, ledge_point, open_at, point_at_row, pyramid,
}

with test_tabs

const trail_color = TestColor { r: 0x33, g: 0x26, b: 0x1a, a: 255 }

test "an echo lights its own row and its mothers', and its trail on the chart leads to the winter" {
  tab = open_at(4, [1])
  point_at_row(tab, 0, 20)
  wait(1s)

  // A dimmed row has none of the ledges' own colors.
  expect [0, 3, 4].map(age => drawn_row(tab, age).missing) == [10, 0, 22]
  for (year, age) in [(4, 0), (4, 4), (1, 1)] { expect cell_color(tab, year, age) == trail_color }
  expect cell_color(tab, 2, 0) != trail_color
}

test "the pyramid marks the place where a notch opened" {
  tab = open_at(4, [1])
  point_at_row(tab, 3, 8)
  wait(1s)

  // In year 1 the male calves' gap ran from the 5th place to the 22nd.
  box = tab.bounding_box(pyramid)
  (left, right) =
    (ledge_point(box.width, box.height, 0, 13), ledge_point(box.width, box.height, 0, 14))
  expect tab.color_at(pyramid, (left.0 + right.0) / 2.0, box.height * 0.87) == trail_color
}

test "a notch on the chart can be traced without going to its year" {
  tab = open_at(0, [1])
  (x, y) = cell_point(tab, 2, 1)
  tab.point_at(chart, x, y)
  expect tab.texts(css(".trace h2")) == ["28 missing at age 1"] and tab.is_visible("Year 0")
}
