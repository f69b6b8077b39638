import json
import test_tabs { BoundingBox, BrowserTab, css, open_blank_tab, wait }
import ./history { Plan }
import ./labels { headroom }
import ./lesson { Lesson, Stop }
import ./looking { DrawnRow, card, drawn_row, ledge_point, tap_at }
import ./opening { new_tab, open_at, open_exhibit }
import ./presets { Preset }
import ./reading { FakeLettering, Writing, writing_after }
import ./samples { largest_herd, the_echo }
import ./surface { Lettering }
import ./teaching { link_to }

with test_tabs

test "the pyramid has calves at the bottom, elders on top, and cows on the left" {
  tab = open_exhibit()
  expect drawn_row(tab, 0) == DrawnRow { cows: 22, bulls: 22 }
  expect drawn_row(tab, 5) == DrawnRow { cows: 13, bulls: 11 }
  expect drawn_row(tab, 15) == DrawnRow { cows: 2, bulls: 1 }
}

test "the herd can go out to graze, and be called back even before it gets there" {
  tab = open_exhibit()
  tab.click("Let them graze")
  wait(3s)
  expect drawn_row(tab, 5) == DrawnRow { cows: 0, bulls: 0 }
  tab.click("Gather the herd")
  wait(4s)
  expect drawn_row(tab, 5) == DrawnRow { cows: 13, bulls: 11 }
}

test "with reduced motion, the herd is in its places at once" {
  tab = open_blank_tab()
  tab.set_reduced_motion(true)
  tab.visit("/")
  wait(100ms)
  expect drawn_row(tab, 5) == DrawnRow { cows: 13, bulls: 11 }
}

test "a red calf stands in each living calf's place, and a pale one in each missing calf's" {
  tab = open_at(1, [1])
  box = tab.bounding_box(looking.pyramid)
  coats = List.filled_by(23, i => {
    (x, y) = ledge_point(box.width, box.height, 0, i + 1)
    tab.color_at(looking.pyramid, x, y - 9.0)
  })

  expect coats[..4].all(coat => coat.r > 160 and coat.g < 140)
  expect coats[4..].all(coat => coat.r > 215 and coat.b > 245)
}

test "all that lies over the pyramid ends above any herd's counts, in a lesson too" {
  set_time_limit(120s)  // It lays the page out 33 times.
  tab = new_tab(has_touch_screen: each(false, true))
  tab.click("Winter 1")
  tab.type("Year", "1")
  expect_headroom(tab)

  // The longest caption leaves the stage least room.
  tab.visit(link_to(Lesson { ..the_echo, stops: [Stop { year: 1, caption: "W".repeat(200) }] }))
  expect_headroom(tab)
  tab.click("Next stop")
  expect_headroom(tab)
}

fn expect_headroom(tab: BrowserTab) {
  for (width, height) in [
    (320, 640), (360, 740), (390, 844), (844, 390), (800, 1000), (961, 640), (1024, 768),
    (1280, 640), (1280, 800), (1600, 880), (1920, 1080),
  ] {
    tab.resize(width, height)
    canvas = tab.bounding_box(looking.pyramid)
    boxes = tab.bounding_boxes(css(".stage :not(canvas)"))
    expect boxes.all(
      box => canvas.y <= box.y and box.y + box.height <= canvas.y + headroom(canvas.height)
    )
    expect not tab.bounding_box("Let them graze").overlaps(tab.bounding_box(css(".stage hgroup")))
  }
}

// Its oldest row is so wide that the counts are under the heading and the button.
const largest_plan = Plan { herd: largest_herd, rates: Preset.settled.plan().rates }

// The lines of the counts at age 15, from left to right.
fn oldest_counts() -> List<Writing> {
  writing_after(250ms)
    .filter(line => line.text.ends_with("alive") or line.text.ends_with("missing"))[..4]
}

fn is_uncovered(tab: BrowserTab, line: Writing) -> Bool {
  canvas = tab.bounding_box(looking.pyramid)
  box = BoundingBox {
    x: canvas.x + line.area.left,
    y: canvas.y + line.area.top,
    width: line.area.width(),
    height: line.area.height(),
  }

  not tab.bounding_boxes(css("button, h1, h2, hgroup")).any(other => other.overlaps(box))
}

// A second tap lets the notch go again.
fn expect_clear_count(tab: BrowserTab, line: Writing, heading: Str) {
  expect is_uncovered(tab, line)
  tap_at(tab, looking.pyramid, (line.x, line.y))
  expect tab.texts(card) == [heading] and tab.is_visible("Let them graze")
  tap_at(tab, looking.pyramid, (line.x, line.y))
  expect tab.count(card) == 0
}

test "on a phone, the oldest males' count is clear, and a tap on it follows its notch"
    with Lettering = FakeLettering {} {
  set_time_limit(120s)  // Each label of each frame is sent to the fake.
  tab = new_tab(has_touch_screen: true)
  tab.resize(390, 844)
  tab.tap("Winter 1")
  tab.type("Year", "15")
  males = oldest_counts()[2..]
  expect males.map(line => line.text) == ["0 alive", "1 missing"]
  for line in males { expect_clear_count(tab, line, "4 missing at age 15") }
}

test "the largest herd's oldest counts are clear and take their own taps, as does Let them graze"
    with Lettering = FakeLettering {} {
  set_time_limit(5m)  // Each frame has nearly 2,000 bison, and every label goes to the fake.
  tab = new_tab(has_touch_screen: true)
  if each(false, true) {
    var lesson = the_echo
    lesson.setup.plan = largest_plan
    tab.visit(link_to(lesson))
  } else {
    tab.store(:local, "plan", json.encode(largest_plan))
    tab.tap("Winter 1")
  }

  (width, height) = each((320, 640), (1024, 768))
  tab.resize(width, height)
  tab.type("Year", "1")
  lines = oldest_counts()
  expect lines.map(line => line.text) == ["30 alive", "12 missing", "25 alive", "11 missing"]
  for line in lines { expect_clear_count(tab, line, "23 missing at age 15") }
  tab.tap("Let them graze")
  expect tab.is_visible("Gather the herd")
}
