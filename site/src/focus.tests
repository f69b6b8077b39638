import test_tabs { css, wait }
import ./history { Plan }
import ./looking { card, notch_button, point_at_row, pyramid }
import ./opening { open_at, open_exhibit, open_still }
import ./rates { Rates, Survival }
import ./reading { FakeLettering, writing_after }
import ./samples { herd_of, simple_rates }
import ./surface { Lettering }

with test_tabs

test "the calves that a winter has just killed can be traced before their row climbs" {
  tab = open_exhibit()
  tab.click("Send a harsh winter")
  wait(1750ms)
  point_at_row(tab, 0, 12)
  expect tab.texts(card) == ["28 missing at age 1"]
  expect tab.has_text(css(".blame"), "It struck when they were calves.")
}

// A harsh winter halves each generation, and then none changes, so its count tells it from the
// rest.
const three_generations = Plan {
  herd: herd_of([(1, 8, 0), (2, 4, 0), (3, 6, 0)]),
  rates: Rates {
    ..simple_rates,
    survival: [Survival { cows: 100, bulls: 100, harsh_toll: 50 }; 4],
  },
}

test "however the years move, the generation that's traced is the one drawn under the pointer"
    with Lettering = FakeLettering {} {
  set_time_limit(5m)  // It paints the herd and points at it in each of 18 frames.
  tab = open_still(three_generations, 2, [1])
  tab.set_reduced_motion(false)
  wait(4s)
  aisle = tab.bounding_box(pyramid).width / 2.0
  for (move, frames, rate) in [("right", 6, 4), ("left", 4, 20), ("10", 4, 10), ("3", 4, 10)] {
    tab.set_frame_rate(rate)
    if move.to_int() is none { tab.press(move) } else { tab.type("Year", move) }
    for _ in 0..frames {
      counts =
        writing_after(1s / rate).filter(label => label.x < aisle and label.text.ends_with(" alive"))
      expect counts.size == 3
      for count in counts {
        tab.point_at(pyramid, count.x, count.y)
        expect tab.texts(css(".comparison .alive")) == [count.text.replace("alive", "bison")]
      }
    }
  }
}

test "nothing is traced on the hill until the herd is back in its rows" {
  tab = open_at(1, [1])
  tab.click("Let them graze")
  wait(4s)
  tab.click("Gather the herd")
  point_at_row(tab, 0, 12)
  expect tab.count(card) == 0
  wait(4s)
  expect tab.texts(card) == ["37 missing at age 0"]
}

test "a notch that's closed from the timeline isn't followed when a later winter opens it" {
  tab = open_at(2, [1])
  tab.click(notch_button(1))
  tab.click("Winter 1")
  tab.click("Winter 2")
  expect tab.count(card) == 0

  // One that's left open is still followed.
  tab.click("Winter 1")
  tab.click(notch_button(1))
  tab.click("Winter 2")
  expect tab.texts(card) == ["30 missing at age 1"]
}
