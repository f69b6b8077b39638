import test_tabs { BrowserTab, css, open_blank_tab }
import ./history { Plan, Winters }
import ./lesson { Lesson }
import ./looking { card, chart, count_within, notch_button }
import ./opening { new_tab, open_at, open_exhibit, open_still }
import ./presets { Preset }
import ./rates { Rates, Survival }
import ./samples { herd_of, largest_herd, simple_rates, teeming_plan, two_winters }
import ./setup { Setup }
import ./teaching { gather_preset, link_to, open_with, save_as }

with test_tabs

const title = css(".field-notes h2")
const buttons = css(".notches button")

// The ages on the buttons that name this winter, in the order that they're shown.
fn ages_naming(tab: BrowserTab, winter: Int) -> List<Int> {
  tab.texts(buttons)
    .filter(text => text.ends_with(" winter {winter}"))
    .map(text => text.words().list()[1].to_int() else panic("the age is a button's second word"))
}

test "the notes tell one winter's story, from before it comes until its echo has died away" {
  tab = open_exhibit()
  expect tab.texts(title) == ["Every figure is one bison"]
  tab.click("Winter 1")
  expect tab.texts(title) == ["Winter 1 will be harsh"]
  for (year, expected) in [
    (1, "The snow was deep"),
    (2, "An echo in the births"),
    (4, "An echo in the births"),
    (40, "The notch climbs"),
  ] {
    tab.type("Year", "{year}")
    expect tab.texts(title) == [expected]
  }
}

test "the notes say when a winter is forgotten" {
  expect open_still(teeming_plan, 40, [1]).texts(title) == ["No notch is left"]
}

test "every notch is listed, and can be traced from the keyboard" {
  tab = open_at(4, [1])
  expect tab.has_text(css(".field-notes"), "the herd is 12 calves short")
  expect tab.texts(css(".shortfall"))
    == ["With only mild winters there would be 321 bison. The pale figures are the 80 missing."]
  expect tab.texts(buttons)[..5] == [
    "Age 0 −12 winter 1", "Age 1 −4 winter 1", "Age 2 −1 winter 1", "Age 3 −24 winter 1",
    "Age 4 −22 winter 1",
  ]
  expect tab.count(buttons) == 12 and ages_naming(tab, 1).size == 12
  tab.press_in(notch_button(3), "enter")
  expect tab.texts(card) == ["24 missing at age 3"]
  tab.click("Stop following")
  expect tab.texts(title) == ["An echo in the births"]
}

test "a herd that a winter wiped out can still be traced" {
  tab = open_still(Plan { herd: herd_of([(0, 2, 1)]), rates: simple_rates }, 1, [1])
  expect tab.texts(title) == ["The prairie is empty"]
  expect tab.texts(css(".ledger dd")) == ["3", "+ 0", "− 3", "= 0"]
  tab.click(notch_button(1))
  expect tab.texts(css(".blame b")) == ["3 more"]
}

test "a second winter is named from its own year on, where it cost the most" {
  tab = open_still(Preset.settled.plan(), 5, [1, 6])
  expect tab.count(buttons) == 11 and ages_naming(tab, 1).size == 11
  tab.click("Next year")
  expect tab.count(buttons) == 15
  expect ages_naming(tab, 6) == [0, 1, 3, 4, 12, 13, 14]
  expect ages_naming(tab, 1) == [2, 5, 6, 7, 8, 9, 10, 11]
}

test "a tie names the earlier winter, whichever was picked first" {
  tab = open_still(Preset.settled.plan(), 12, [1, 6])
  shown = tab.texts(buttons)
  expect shown.size == 15
  expect ages_naming(tab, 6) == [0, 1, 3, 6, 7, 9, 10]
  expect ages_naming(tab, 1) == [2, 4, 5, 8, 11, 12, 13, 14]
  expect shown[6] == "Age 6 −19 winter 6" and shown[2] == "Age 2 −16 winter 1"
  for button in ["Winter 1", "Winter 6", "Winter 6", "Winter 1"] { tab.click(button) }
  expect tab.texts(buttons) == shown
}

test "the notches' buttons keep up as winters are made mild and harsh" {
  tab = open_still(Preset.settled.plan(), 12, [1, 6])
  tab.click("Winter 6")
  expect tab.count(buttons) == 14 and ages_naming(tab, 1).size == 14
  expect tab.count(notch_button(10)) == 0
  expect tab.texts(notch_button(6)) == ["Age 6 −3 winter 1"]
  tab.click("Winter 6")
  tab.click("Winter 1")
  expect tab.count(buttons) == 11 and ages_naming(tab, 6).size == 11
  expect tab.texts(notch_button(6)) == ["Age 6 −18 winter 6"]

  // They also keep up with a change that was made while a card stood in their place.
  tab.click(notch_button(6))
  tab.click("Winter 1")
  tab.click("Stop following")
  expect tab.texts(notch_button(2)) == ["Age 2 −16 winter 1"]
}

test "a lesson's buttons name its winters, and a screen reader hears all three numbers" {
  tab = new_tab()
  for button in ["Winter 1", "Winter 6"] { tab.click(button) }
  save_as(tab, "Two winters")
  tab.type("Year", "20")
  expect tab.count(buttons) == 16
  expect ages_naming(tab, 1) == [1, 9, 10, 11, 12, 13]
  expect ages_naming(tab, 6) == [0, 2, 3, 4, 5, 6, 7, 8, 14, 15]
  last = css(".notches button:last-child")
  expect tab.name_of(last) == "Trace age 15, 2 missing, winter 6"
  tab.click(last)
  expect tab.texts(card) == ["2 missing at age 15"] and tab.is_visible("Stop following")

  // The lesson is changed, and then closed, which brings back the tab's own two winters.
  tab.click("Stop following")
  tab.click("Winter 6")
  expect ages_naming(tab, 6).is_empty() and tab.texts(notch_button(0))[0].ends_with("winter 1")
  tab.click("Close lesson")
  tab.type("Year", "20")
  expect ages_naming(tab, 1) == [1, 9, 10, 11, 12, 13]
}

test "the notches' buttons keep up with the herd" {
  tab = open_still(Preset.released.plan(), 14, [3, 10])
  expect tab.count(buttons) == 12
  expect ages_naming(tab, 10) == [0, 1, 4, 5]
  expect ages_naming(tab, 3) == [2, 3, 6, 7, 8, 9, 11, 12]
  gather_preset(tab, "An aging herd")
  tab.type("Year", "14")
  expect tab.count(buttons) == 14
  expect ages_naming(tab, 10) == [4, 5]
  expect ages_naming(tab, 3) == [0, 1, 2, 3, 6, 7, 8, 9, 10, 11, 12, 13]
}

test "a notch that no single winter is to blame for has its button, which names none" {
  tab = open_still(Preset.settled.plan(), 3, [1, 2])
  expect tab.texts(notch_button(8)) == ["Age 8 −1 no single winter"]
  expect tab.name_of(notch_button(8)) == "Trace age 8, 1 missing, no single winter"
  tab.click(notch_button(8))
  expect tab.has_text(css(".caveat"), "No single winter is to blame.")
}

// On a laptop nothing has to be scrolled, and on a phone only the page does.
fn expect_sixteen_whole_buttons(tab: BrowserTab) {
  for (width, height) in [(1280, 800), (390, 844)] {
    tab.resize(width, height)
    expect tab.count(buttons) == 16 and count_within(tab, buttons, css(".notes")) == 16
    expect not tab.overflows_horizontally(css("html"))
    if width == 1280 {
      expect tab.bounding_boxes(buttons).all(box => 0.0 <= box.y and box.y + box.height <= 800.0)
    }

    for place in 1..=16 {
      button = ".notches button:nth-child({place})"
      words = css("{button} > *")
      expect count_within(tab, words, css(button)) == tab.count(words)
      expect not tab.overflows_horizontally(css(button))
    }
  }
}

test "no notch's button is cut off on a laptop or a phone, in a lesson or out of one" {
  set_time_limit(120s)  // It measures sixteen buttons four times.
  tab = open_with(two_winters)
  tab.type("Year", "20")
  expect_sixteen_whole_buttons(tab)
  expect_sixteen_whole_buttons(open_still(Preset.settled.plan(), 20, [1, 6]))
}

// This leaves the least room, since a touch screen's buttons are taller, and a link's lesson has
// two of them beside "changed". The change is a harsh winter 40.
fn open_changed_link(lesson: Lesson, year: Int) -> BrowserTab {
  tab = new_tab(address: link_to(lesson), has_touch_screen: true)
  tab.click("Winter 40")
  tab.type("Year", "{year}")
  expect tab.is_visible("changed") and tab.is_visible("Keep this lesson")
  tab
}

test "the notches' buttons fit below the longest note, where there's least room" {
  tab = open_changed_link(two_winters, 20)
  expect tab.texts(title) == ["An echo in the births"]
  expect_sixteen_whole_buttons(tab)
}

test "the widest words fit on the notches' buttons" {
  deadly = Survival { cows: 100, bulls: 100, harsh_toll: 100 }
  plan = Plan { herd: largest_herd, rates: Rates { ..simple_rates, survival: [deadly; 4] } }

  lesson = Lesson {
    name: "The largest herd",
    setup: Setup { plan, winters: Winters { harsh: [39] } },
  }

  tab = open_changed_link(lesson, 40)
  expect tab.texts(notch_button(15)) == ["Age 15 −120 no single winter"]
  expect_sixteen_whole_buttons(tab)
}

test "on a phone the chart stays where it is as a card takes the buttons' place" {
  tab = open_still(Preset.settled.plan(), 20, [1, 6])
  tab.resize(390, 844)
  tab.focus(notch_button(15))
  before = tab.bounding_box(chart)
  tab.press("enter")
  expect tab.texts(card) == ["2 missing at age 15"] and tab.bounding_box(chart) == before
}

test "an echo of just one calf is told in the singular" {
  tab = new_tab()
  gather_preset(tab, "Newly released")
  tab.click("Winter 2")
  tab.type("Year", "3")
  expect tab.texts(css(".calves-born")) == ["Calves born: 13 Mild herd: 14"]
  expect tab.has_text(css(".field-notes"), "the herd is 1 calf short")
  tab.click(notch_button(0))
  expect tab.texts(card) == ["1 missing at age 0"]
  expect tab.texts(css(".blame p")) == [
    "This is its echo. It left 1 fewer cow to give birth in year 3. Without it, there would be 1 more here.",
  ]
}
