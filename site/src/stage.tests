import test_tabs { css, open_blank_tab, wait }
import ./looking { DrawnRow, drawn_row, ledge_point, open_at, open_exhibit }
import ./samples { two_winters }
import ./teaching { open_with }

with test_tabs

test "the pyramid has calves at the bottom, elders on top, and cows on the left" {
  tab = open_exhibit()
  expect drawn_row(tab, 0) == DrawnRow { cows: 22, bulls: 22 }
  expect drawn_row(tab, 5) == DrawnRow { cows: 13, bulls: 11 }
  expect drawn_row(tab, 15) == DrawnRow { cows: 2, bulls: 1 }
}

test "the herd can go out to graze, and be called back even before it gets there" {
  tab = open_exhibit()
  tab.click("Let them graze")
  wait(3s)
  expect drawn_row(tab, 5) == DrawnRow { cows: 0, bulls: 0 }
  tab.click("Gather the herd")
  wait(4s)
  expect drawn_row(tab, 5) == DrawnRow { cows: 13, bulls: 11 }
}

test "with reduced motion, the herd is in its places at once" {
  tab = open_blank_tab()
  tab.set_reduced_motion(true)
  tab.visit("/")
  wait(100ms)
  expect drawn_row(tab, 5) == DrawnRow { cows: 13, bulls: 11 }
}

test "a red calf stands in each living calf's place, and a pale one in each missing calf's" {
  tab = open_at(1, [1])
  box = tab.bounding_box(looking.pyramid)
  coats = List.filled_by(23, i => {
    (x, y) = ledge_point(box.width, box.height, 0, i + 1)
    tab.color_at(looking.pyramid, x, y - 9.0)
  })

  expect coats[..4].all(coat => coat.r > 160 and coat.g < 140)
  expect coats[4..].all(coat => coat.r > 215 and coat.b > 245)
}

test "the heading ends above the oldest row's count, in a lesson too" {
  tab = if each(false, true) { open_with(two_winters) } else { open_at(1, [1]) }
  for (width, height) in [
    (1280, 800), (1280, 640), (1920, 1080), (800, 1000), (390, 844), (360, 740),
  ] {
    tab.resize(width, height)
    (heading, box) = (tab.bounding_box(css(".stage hgroup")), tab.bounding_box(looking.pyramid))
    expect heading.y + heading.height <= box.y + box.height * 0.1
  }
}
