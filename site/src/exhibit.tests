// The files in stored_earlier/ are just as an earlier release wrote them, so never write them anew.
import test_tabs { BrowserTab }
import ./looking { on_show }
import ./opening { new_tab }
import ./samples { the_echo }
import ./teaching { lesson_name, link_to, listed, walk_stops }

with test_tabs

const earlier_plan: Str = embed "stored_earlier/plan.json"
const earlier_winters: Str = embed "stored_earlier/winters.json"
const earlier_draft: Str = embed "stored_earlier/draft.json"
const earlier_lessons: Str = embed "stored_earlier/lessons.json"
const earlier_visit: Str = embed "stored_earlier/visit.json"
const earlier_link: Str = embed "stored_earlier/link.txt"

// The guide had "Newly released", winter 10 and an unsent entry. They'd saved "The echo" and a
// copy, deleted "The echo" while it was open, and gathered 60 females aged 0 in it.
fn reopen_earlier_tab(visit: Str) -> BrowserTab {
  tab = new_tab()
  tab.store(:local, "plan", earlier_plan, is_heard: false)
  tab.store(:session, "winters", earlier_winters, is_heard: false)
  tab.store(:session, "visit", visit, is_heard: false)
  tab.store(:unsent, "lessons", earlier_lessons, is_heard: false)
  tab.store(:unsent, "stet-draft/016b75ff-3088-4453-81ea-4e99bde0e74d", earlier_draft)
  tab.reload()
  tab
}

test "all that an earlier release stored opens as it was left" {
  tab = reopen_earlier_tab(earlier_visit)
  expect tab.texts(lesson_name) == ["The echo"] and on_show(tab) == "Year 0 = 355 [1]"
  expect tab.is_visible("changed") and tab.is_visible("Keep this lesson")
  expect listed(tab) == ["Copy"]
  tab.click("Start over")
  expect walk_stops(tab).map(stop => stop.1)
    == ["37 missing at age 0", "12 missing at age 0", "13 missing at age 9"]
  tab.click("Close lesson")
  expect on_show(tab) == "Year 0 = 38 [10]"
  tab.click("Edit herd")
  expect tab.value("Females aged 0") == "1"
}

test "an earlier release's open lesson is still the kept one, or still a link's" {
  (stored_source, is_kept) = each((`"list"`, true), (`"link"`, false))
  tab = reopen_earlier_tab(
    earlier_visit.replace(`"deleted"`, stored_source).replace("The echo", "Copy")
  )
  expect tab.texts(lesson_name) == ["Copy"] and tab.is_visible("Keep this lesson") != is_kept
}

test "a link is written as an earlier release wrote it, and that one opens" {
  expect link_to(the_echo) == earlier_link.trim()
  tab = new_tab(address: earlier_link.trim())
  expect tab.texts(lesson_name) == ["The echo"] and on_show(tab) == "Year 0 = 317 [1]"
}
