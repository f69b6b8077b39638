import test_tabs { role, wait }
import ./looking { card, notch_button, on_show }
import ./opening { new_tab }
import ./samples { lesson_of, the_echo, two_winters }
import ./teaching {
  gather_preset, gather_with, lesson_name, link_to, open_lesson, open_with, save_as, stock, stored,
}

with test_tabs

const question = "Lose the herd and rates on show?"

test "visitors change a lesson in their tab alone, and closing it brings back what was there" {
  set_time_limit(120s)  // It gathers two herds, and loads the page three times.
  tab = new_tab()
  kept = [lesson_of("Other", [3]), lesson_of("Two winters", [1, 6])]
  stock(tab, kept)
  gather_preset(tab, "Newly released")
  tab.click("Winter 10")
  open_lesson(tab, "Other")
  open_lesson(tab, "Two winters")
  expect on_show(tab) == "Year 0 = 317 [1 6]" and not tab.is_visible("changed")
  tab.click("Winter 20")
  gather_preset(tab, "An aging herd")
  tab.reload()
  expect on_show(tab) == "Year 0 = 251 [1 6 20]" and tab.is_visible("changed")
  expect tab.texts(lesson_name) == ["Two winters"]
  expect on_show(new_tab()) == "Year 0 = 38 []"

  tab.click("Start over")
  expect on_show(tab) == "Year 0 = 317 [1 6]" and not tab.is_visible("changed")
  expect tab.is_disabled("Start over")
  tab.click("Undo")
  expect on_show(tab) == "Year 0 = 251 [1 6 20]"

  tab.click("Close lesson")
  tab.click("Lose them")
  expect on_show(tab) == "Year 0 = 38 [10]" and tab.count(lesson_name) == 0
  expect stored(tab) == kept
}

test "Close lesson, Open and a link each ask before they drop a herd that was gathered" {
  tab = new_tab()
  save_as(tab, "A")
  gather_with(tab, "Females aged 0", "60")
  for way in ["close", "open", "link"] {
    tab.type("Year", "5")
    match way {
      "close" => tab.click("Close lesson")
      "open" => open_lesson(tab, "A")
      else => tab.visit(link_to(the_echo))
    }

    expect tab.is_visible(question) and tab.has_text(role(:dialog, question), "will be lost")
    tab.click("Keep them")
    if way == "open" { tab.click("Close") }
    expect tab.texts(lesson_name) == ["A"]
      and tab.is_visible("changed")
      and tab.is_visible("Year 5")
    tab.type("Year", "0")
    expect on_show(tab) == "Year 0 = 355 []"
  }

  tab.click("Close lesson")
  tab.click("Lose them")
  expect on_show(tab) == "Year 0 = 317 []" and tab.count(lesson_name) == 0
  expect stored(tab) == [lesson_of("A", [])]
}

test "closing a lesson asks about a changed rate until it's saved, and never about a winter" {
  tab = open_with(lesson_of("A", []))
  tab.click("Winter 3")
  tab.click("Close lesson")
  expect tab.count(lesson_name) == 0

  open_lesson(tab, "A")
  gather_with(tab, "Percent of adult cows who calve", "99")
  tab.click("Close lesson")
  tab.click("Keep them")
  save_as(tab, "A")
  tab.click("Replace it")
  expect not tab.is_visible(question) and stored(tab)[0].setup.plan.rates.adult_births == 99
  tab.click("Close lesson")
  expect tab.count(lesson_name) == 0
}

test "Keep this lesson asks before it drops a herd, and declining keeps no lesson" {
  tab = new_tab(address: link_to(the_echo))
  gather_with(tab, "Females aged 0", "60")
  tab.click("Keep this lesson")
  expect tab.is_visible(question)
  tab.click("Keep them")
  expect stored(tab) == [] and on_show(tab) == "Year 0 = 355 [1]"

  // A yes drops nothing until the lesson is really kept.
  stock(tab, [lesson_of("The echo", [2])])
  for button in ["Keep this lesson", "Lose them", "Leave it"] { tab.click(button) }
  expect on_show(tab) == "Year 0 = 355 [1]"
  for button in ["Keep this lesson", "Lose them", "Replace it"] { tab.click(button) }
  expect stored(tab) == [the_echo] and on_show(tab) == "Year 0 = 317 [1]"
}

test "a link that loads the page afresh asks before it drops a herd, and only once if declined" {
  tab = open_with(lesson_of("A", []))
  gather_with(tab, "Females aged 0", "60")
  tab.visit(link_to(the_echo).replace("#", "?from=mail#"))
  expect tab.is_visible(question)
  tab.press("escape")
  tab.reload()
  expect not tab.is_visible(question) and on_show(tab) == "Year 0 = 355 []"
  tab.visit(link_to(the_echo))
  tab.click("Lose them")
  expect tab.texts(lesson_name) == ["The echo"] and on_show(tab) == "Year 0 = 317 [1]"
}

test "Open gives the lesson as it's kept once the guide has agreed to lose their herd" {
  tab = open_with(lesson_of("A", []))
  gather_with(tab, "Females aged 0", "60")
  open_lesson(tab, "A")
  stock(tab, [lesson_of("A", [2])])
  tab.click("Lose them")
  expect on_show(tab) == "Year 0 = 317 [2]" and not tab.is_visible("changed")
  expect not tab.is_visible("Your lessons")
}

test "a herd that Undo brings back during the question about replacing isn't dropped unasked" {
  tab = new_tab(address: link_to(the_echo))
  stock(tab, [lesson_of("The echo", [2])])
  gather_with(tab, "Females aged 0", "60")
  tab.click("Start over")
  if each(false, true) { tab.click("Keep this lesson") } else { save_as(tab, "The echo") }
  for button in ["Undo", "Replace it"] { tab.click(button) }
  expect tab.is_visible(question)
  tab.click("Keep them")
  expect on_show(tab) == "Year 0 = 355 [1]"
}

test "declining with Escape to close a lesson leaves the notch that's followed" {
  tab = open_with(the_echo)
  gather_with(tab, "Females aged 0", "60")
  tab.type("Year", "1")
  tab.click(notch_button(0))
  tab.click("Close lesson")
  tab.press("escape")
  expect tab.texts(lesson_name) == ["The echo"] and tab.count(card) == 1
}

test "a lesson is marked until its herd, rates and winters all match again" {
  tab = open_with(lesson_of("Two winters", [1, 6]))
  tab.click("Winter 1")
  for births in ["52", "51"] {
    expect tab.is_visible("changed")
    tab.click("Edit herd")
    tab.type("Percent of adult cows who calve", births)
    tab.click("Gather this herd")
    if births == "52" { tab.click("Winter 1") }
  }

  expect not tab.is_visible("changed")
}

test "the guide's unsent entries and a lesson's never mix" {
  set_time_limit(120s)  // It loads the page four times.
  tab = new_tab()
  stock(tab, [lesson_of("Aspen", [1])])
  tab.click("Edit herd")
  tab.type("Females aged 0", "1")
  tab.press("escape")
  for ending in ["escape", "Gather this herd", "Cancel"] {
    open_lesson(tab, "Aspen")
    if ending == "Cancel" { tab.click("Lose them") }  // That's the herd that was just gathered.
    tab.click("Edit herd")
    expect tab.value("Females aged 0") == "22"
    tab.type("Females aged 0", "2")
    tab.reload()
    tab.click("Edit herd")
    expect tab.value("Females aged 0") == "2"
    if ending == "escape" { tab.press(ending) } else { tab.click(ending) }
  }

  tab.click("Close lesson")
  tab.click("Edit herd")
  expect tab.value("Females aged 0") == "1" and tab.stored(:local, "plan") is none
}

test "if another tab saves over the open lesson, what's on show stays, and is marked" {
  (one, other) = (open_with(lesson_of("Aspen", [1])), new_tab())
  other.click("Winter 2")
  save_as(other, "Aspen")
  other.click("Replace it")
  expect on_show(one) == "Year 0 = 317 [1]" and one.is_visible("changed")
  one.click("Start over")
  expect on_show(one) == "Year 0 = 317 [2]" and not one.is_visible("changed")
}

test "undoing Start over goes back to the year, but never reaches into or out of a lesson" {
  tab = open_with(lesson_of("Two winters", [1, 6]))
  tab.click("Winter 1")
  tab.type("Year", "4")
  tab.click("Start over")
  tab.click("Undo")
  expect on_show(tab) == "Year 4 = 321 [6]"

  tab.click("Start over")
  tab.click("Close lesson")
  expect tab.count("Undo") == 0
  tab.click("Winter 9")
  tab.click("Start over")
  expect tab.count("Undo") == 1
  open_lesson(tab, "Two winters")
  expect tab.count("Undo") == 0
}

test "on a phone, opening a lesson brings its name into sight" {
  tab = new_tab()
  tab.resize(390, 844)
  stock(tab, [two_winters])
  for _ in 0..2 {
    open_lesson(tab, "Two winters")
    wait(500ms)
    expect 0.0 < tab.bounding_box(lesson_name).y < 100.0
  }
}

test "random use never breaks a lesson" {
  set_time_limit(120s)  // It takes forty steps, some of them reloads.
  open_with(two_winters).run_random_steps(40)
}
