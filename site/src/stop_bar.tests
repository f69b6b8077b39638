import test_tabs { BrowserTab, becomes_true, css, wait }
import ./lesson { Lesson, Stop }
import ./looking { card, notch_button, on_show }
import ./samples { two_winters }
import ./teaching { expect_two_winters, open_with, stop_words }

with test_tabs

test "Next stop and Previous stop go to the nearest stop, and follow its notch or none" {
  tab = open_with(two_winters)
  expect tab.texts(stop_words) == ["This lesson stops in years 1, 4 and 12."]
  expect_two_winters(tab)
  tab.type("Year", "9")
  tab.click("Previous stop")
  expect tab.is_visible("Stop 2 of 3") and tab.texts(card) == ["12 missing at age 0"]

  // This generation has a notch in year 1 too.
  tab.click("Stop following")
  tab.click(notch_button(3))
  tab.click("Previous stop")
  expect tab.is_visible("Stop 1 of 3") and tab.count(card) == 0
}

fn play_until_paused(tab: BrowserTab, button: Str = "Play") {
  tab.click(button)
  expect becomes_true(90s, () => not tab.is_visible("Pause"))
}

test "Play pauses at each stop, and then runs on to the last year" {
  set_time_limit(180s)  // It plays all forty years.
  tab = open_with(two_winters)
  for (shown, heading) in [
    ("Year 1 = 223 [1 6]", ""),
    ("Year 4 = 241 [1 6]", "12 missing at age 0"),
    ("Year 12 = 170 [1 6]", "19 missing at age 6"),
    ("Year 40 = 277 [1 6]", ""),
  ] {
    play_until_paused(tab)
    expect on_show(tab) == shown and tab.texts(card).join("") == heading
  }
}

test "playing stops in the first and last years too, and after a winter that the lesson has" {
  stops = [
    Stop { year: 0, caption: "First." },
    Stop { year: 1, age: 0, caption: "Snow." },
    Stop { year: 40, age: 0, caption: "Last." },
  ]
  tab = open_with(Lesson { ..two_winters, stops })
  tab.type("Year", "39")
  play_until_paused(tab)
  expect tab.is_visible("Last.") and tab.has_text(card, "missing at age 0")
  tab.click("Replay")
  wait(2s)
  expect tab.is_visible("First.") and tab.is_visible("Play")
  tab.click("Send a harsh winter")
  expect tab.is_visible("Play") and tab.texts(card) == ["37 missing at age 0"]
}

test "a changed lesson's stops are put away, until it matches again" {
  tab = open_with(two_winters)
  for _ in 0..2 { tab.click("Next stop") }
  tab.click("Make it mild: winter 1")
  expect on_show(tab) == "Year 4 = 321 [6]" and tab.is_visible("changed")
  expect not tab.is_visible("Its echo.")
  expect tab.is_disabled("Next stop") and tab.is_disabled("Previous stop")
  tab.type("Year", "11")
  tab.click("Play")
  expect becomes_true(10s, () => tab.is_visible("Year 13"))

  tab.click("Winter 1")
  tab.type("Year", "4")
  expect on_show(tab) == "Year 4 = 241 [1 6]" and not tab.is_visible("changed")
  expect tab.is_visible("Its echo.")
}

test "the longest name and caption fit, on the same screen as a notch's card" {
  stops = [Stop { year: 12, age: 6, caption: "Herd, cow.".repeat(20) }]
  tab = open_with(Lesson { ..two_winters, name: "W".repeat(40), stops })
  for (width, height) in [(1280, 800), (390, 844)] {
    tab.resize(width, height)
    tab.type("Year", "0")
    bar_height = tab.bounding_box(css(".stops")).height
    tab.click("Next stop")
    (bar, caption) = (tab.bounding_box(css(".stops")), tab.bounding_box(css(".stop-caption")))
    notch = tab.bounding_box(css(".trace"))
    expect bar.height == bar_height and caption.y + caption.height <= bar.y + bar.height
    expect bar.x + bar.width <= notch.x or bar.y + bar.height <= notch.y
    expect max(notch.y + notch.height, bar.y + bar.height) - min(notch.y, bar.y) <= F64(height)
    expect not tab.overflows_horizontally(css("html"))
  }
}
