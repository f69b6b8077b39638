// Helpers for page tests, which open the page.
import json
import test_tabs { BrowserTab, open_blank_tab, wait }
import ./history { Plan }

// Opens the page with nothing in motion, unless it `is_moving`. `plan` is the guide's own herd.
pub fn new_tab(
  address: Str = "/",
  browser: Str = "tab",
  plan: Plan? = none,
  has_touch_screen: Bool = false,
  is_moving: Bool = false,
) -> BrowserTab {
  tab = open_blank_tab(browser: browser)
  if has_touch_screen { tab.add_touch_screen() }
  tab.set_frame_rate(4)
  if not is_moving { tab.set_reduced_motion(true) }
  if plan is some(own) { tab.store(:local, "plan", json.encode(own)) }
  tab.visit(address)
  tab
}

// Opens the page in motion, and waits for the herd to take its places.
pub fn open_exhibit() -> BrowserTab {
  tab = new_tab(is_moving: true)
  wait(6s)
  tab
}

// Opens the settled herd in motion, and waits for it to reach the year.
pub fn open_at(year: Int, harsh: [Int]) -> BrowserTab {
  tab = open_exhibit()
  go_to(tab, year, harsh)
  wait(1s)
  tab
}

// Opens a guide's own herd with nothing in motion, and waits for a frame of the year.
pub fn open_still(plan: Plan, year: Int, harsh: [Int]) -> BrowserTab {
  tab = new_tab(plan: plan)
  go_to(tab, year, harsh)
  wait(250ms)
  tab
}

fn go_to(tab: BrowserTab, year: Int, harsh: [Int]) {
  for winter in harsh { tab.click("Winter {winter}") }
  tab.type("Year", "{year}")
}
