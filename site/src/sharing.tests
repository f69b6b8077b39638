import json
import test_tabs { BrowserTab, css, wait }
import ./herd { Herd }
import ./lesson { Lesson, Stop }
import ./link { forged, fragment_for }
import ./looking { on_show }
import ./opening { new_tab }
import ./presets { Preset }
import ./samples { largest_herd, lesson_of, the_echo, two_winters }
import ./teaching {
  add_stop, expect_two_winters, gather_preset, lesson_name, link_to, listed, open_lesson, open_with,
  save_as, stock, stored,
}

with test_tabs

const refusals = css(".toast[data-kind=error]")

// Returns the link without its host.
fn copy_link(tab: BrowserTab, name: Str) -> Text {
  tab.click("Lessons")
  tab.click("Copy link to {name}")
  address = tab.copied() else panic("Nothing was copied.")
  expect address.starts_with("http") and tab.value(css(".address input")) == address
  address[(address.find_last('/') else panic("It has no path."))..]
}

test "a link opens its lesson in another browser, which keeps nothing until it's asked to" {
  set_time_limit(120s)  // It builds a lesson by hand, and opens it in a second browser.
  name = "Élan & <b>bulls</b> 100%"
  office = new_tab()
  for winter in [1, 6] { office.click("Winter {winter}") }
  save_as(office, name)
  for stop in two_winters.stops { add_stop(office, stop) }

  // The link has the kept lesson, and not this change.
  office.click("Winter 20")
  tab = new_tab(address: copy_link(office, name), browser: "exhibit")
  expect tab.texts(lesson_name) == [name] and not tab.is_visible("Add a stop")
  expect_two_winters(tab)
  expect listed(tab) == [] and stored(tab) == [] and tab.stored(:local, "plan") is none
  tab.click("Keep this lesson")
  expect listed(tab) == [name] and stored(tab) == [Lesson { ..two_winters, name }]
  expect tab.is_visible("Add a stop") and not tab.is_visible("Keep this lesson")
}

test "a link's lesson outlasts a reload with its changes, and stays closed after one" {
  tab = new_tab(address: link_to(two_winters))
  tab.click("Winter 20")
  tab.reload()
  expect on_show(tab) == "Year 0 = 317 [1 6 20]" and tab.is_visible("changed")
  tab.click("Close lesson")
  tab.reload()
  expect on_show(tab) == "Year 0 = 317 []" and tab.count(lesson_name) == 0
}

test "keeping a link's lesson follows the rules for saving, but brings its own stops" {
  tab = new_tab(address: link_to(two_winters))
  twenty = List.filled_by(20, i => lesson_of("Lesson {i + 1}", []))
  stock(tab, twenty)
  tab.click("Keep this lesson")
  expect tab.has_text(refusals, "keeps up to 20 lessons") and stored(tab).size == 20

  mine = Lesson { ..lesson_of("TWO WINTERS", [2]), stops: [Stop { year: 2, caption: "Mine." }] }
  stock(tab, [mine])
  expect tab.texts(lesson_name) == ["Two winters"] and not tab.is_visible("changed")
  tab.click("Keep this lesson")
  tab.click("Leave it")
  expect stored(tab) == [mine]
  tab.click("Winter 20")
  tab.click("Keep this lesson")
  tab.click("Replace it")
  expect stored(tab) == [two_winters]
}

test "a bad link is refused in words, and changes nothing" {
  tab = new_tab()
  stock(tab, [lesson_of("Two winters", [2])])
  gather_preset(tab, "Newly released")
  tab.click("Winter 10")
  whole = fragment_for(two_winters)
  var empty = lesson_of("Empty", [])
  empty.setup.plan.herd = Herd {}
  for fragment in [
    Text(whole.first_bytes(whole.size - 10)),
    forged(`"cows":22`, `"cows":61`),
    fragment_for(empty),
    forged("[1,6]", "[1,6,41]"),
    forged(`"year":1,`, `"year":4,`),
    "lesson=%E9%",
  ] {
    tab.visit("/#{fragment}")
    expect tab.has_text(refusals, "This link can't be opened.")
    tab.click("Dismiss")
    expect on_show(tab) == "Year 0 = 38 [10]" and tab.count(lesson_name) == 0
    expect stored(tab) == [lesson_of("Two winters", [2])]
    expect tab.stored(:local, "plan") == json.encode(Preset.released.plan())
  }
}

fn cut_link() -> Text {
  whole = link_to(the_echo)
  whole.first_bytes(whole.size - 40)
}

test "a link's refusal stays until the whole link is opened" {
  tab = new_tab(address: cut_link())
  wait(15s)
  expect tab.has_text(refusals, "This link can't be opened.")
  tab.visit(link_to(the_echo))
  wait(1s)
  expect tab.texts(lesson_name) == ["The echo"] and tab.count(refusals) == 0
}

test "no link's refusal outlasts the opening of a lesson, however it's opened" {
  tab = new_tab(address: link_to(the_echo))
  for way in ["keep", "open", "save", "link"] {
    for _ in 0..2 { tab.visit(cut_link()) }
    expect tab.has_text(refusals, "This link can't be opened.")
    match way {
      "keep" => tab.click("Keep this lesson")
      "open" => open_lesson(tab, "The echo")
      "save" => save_as(tab, "Copy")
      else => tab.visit(link_to(two_winters))
    }

    wait(1s)
    expect tab.count(refusals) == 0
  }
}

test "a link's refusal stays while no lesson opens, and a bad link asks nothing" {
  tab = open_with(two_winters)
  gather_preset(tab, "Newly released")
  tab.visit(cut_link().replace("#", "?from=mail#"))
  expect tab.count(css("dialog")) == 0
  tab.visit(link_to(the_echo).replace("#", "?from=mail#"))
  for button in ["Keep them", "Close lesson", "Lose them"] { tab.click(button) }
  wait(1s)
  expect tab.has_text(refusals, "This link can't be opened.")
}

test "a link that arrives while the guide is editing doesn't take their entries" {
  tab = new_tab()
  tab.click("Edit herd")
  tab.type("Females aged 0", "1")
  tab.visit(link_to(two_winters))
  expect tab.value("Females aged 0") == "22"
  tab.click("Cancel")
  tab.click("Close lesson")
  tab.click("Edit herd")
  expect tab.value("Females aged 0") == "1"
}

test "the largest lesson goes by link, and is kept beside nineteen like it" {
  var largest = lesson_of("🦬".repeat(40), List.filled_by(40, i => i + 1))
  largest.setup.plan.herd = largest_herd
  largest.stops = List.filled_by(8, i => Stop { year: i + 1, age: 0, caption: "🦬".repeat(200) })
  tab = new_tab(address: copy_link(open_with(largest), largest.name), browser: "exhibit")
  stock(tab, List.filled_by(19, i => Lesson { ..largest, name: "Lesson {i}" }))
  tab.click("Keep this lesson")
  tab.reload()
  for _ in 0..8 { tab.click("Next stop") }
  expect tab.is_visible("Stop 8 of 8") and stored(tab).size == 20 and stored(tab)[19] == largest
}
