import json
import test_tabs { css, open_tab, wait }
import ./herd { Group, Herd }
import ./history { Plan }
import ./looking { DrawnRow, card, drawn_row, notch_button }
import ./opening { open_at, open_exhibit, open_still }
import ./presets { Preset }
import ./rates { Rates, Survival }
import ./samples { crowded_plan, teeming_plan }

with test_tabs

const sum = css(".ledger dd")
const messages = css(".field-error")

test "a guide's herd walks in at year 0, and is still there after a reload" {
  tab = open_at(7, [])
  tab.click("Edit herd")
  tab.type("Females aged 15", "9")
  tab.type("Males aged 15", "4")
  tab.click("Gather this herd")
  wait(6s)
  expect tab.is_visible("Year 0") and drawn_row(tab, 15) == DrawnRow { cows: 9, bulls: 4 }
  tab.reload()
  expect tab.texts(sum) == ["177", "+ 150", "= 327"]
}

test "each rate that's entered has its effect" {
  set_time_limit(120s)  // It types in 22 boxes on a page in motion.
  tab = open_exhibit()
  tab.click("Edit herd")
  tab.click("Newly released")
  for age in 0..=5 {
    tab.type("Females aged {age}", "0")
    tab.type("Males aged {age}", "0")
  }

  expect tab.is_visible("A herd needs at least one bison.") and tab.is_disabled("Gather this herd")
  for (field, entry) in [
    ("Females aged 4", "50"),
    ("Males aged 4", "20"),
    ("Females aged 10", "25"),
    ("Adults: females who survive", "80"),
    ("Adults: males who survive", "50"),
    ("Adults: a harsh winter kills", "50"),
    ("Percent of adult cows who calve", "90"),
    ("Percent of elder cows who calve", "20"),
    ("Calves the grass feeds with ease", "33"),
    ("Percent of births lost to a harsh winter", "25"),
  ] {
    tab.type(field, entry)
  }

  // Of 40 adults and 20 elders, 36 and 4 would calve. The grass allows 33, and a quarter of 7.
  expect tab.has_text(css(".outlook"), "95 bison. In mild years they'd have 35 calves next spring")
  tab.click("Gather this herd")
  tab.click("Next year")
  expect tab.texts(sum) == ["95", "+ 35", "− 25", "= 105"]

  // Half as many live, and a quarter of their 20 calves are lost.
  tab.click("Winter 1")
  expect tab.texts(sum) == ["95", "+ 15", "− 60", "= 50"]
}

test "every box is saved in its own place" {
  set_time_limit(120s)  // It types in all 48 boxes on a page in motion.
  tab = open_exhibit()
  tab.click("Edit herd")
  var herd = Herd {}
  for age in 0..=15 {
    herd.groups[age] = Group { cows: 25 + age, bulls: 45 + age }
    tab.type("Females aged {age}", "{25 + age}")
    tab.type("Males aged {age}", "{45 + age}")
  }

  var survival = [Survival { cows: 0, bulls: 0, harsh_toll: 0 }; 4]
  for i, stage in ["Calves", "Young", "Adults", "Elders"] {
    survival[i] = Survival { cows: 61 + i, bulls: 71 + i, harsh_toll: 81 + i }
    tab.type("{stage}: females who survive", "{61 + i}")
    tab.type("{stage}: males who survive", "{71 + i}")
    tab.type("{stage}: a harsh winter kills", "{81 + i}")
  }

  tab.type("Percent of adult cows who calve", "1")
  tab.type("Percent of elder cows who calve", "2")
  tab.type("Percent of births lost to a harsh winter", "3")
  tab.type("Calves the grass feeds with ease", "4")
  tab.click("Gather this herd")
  rates = Rates {
    survival,
    adult_births: 1,
    elder_births: 2,
    births_lost_when_harsh: 3,
    easily_fed_calves: 4,
  }

  expect json.decode<Plan>(tab.stored(:local, "plan") else "") == Plan { herd, rates }
}

test "an entry that isn't a whole number in range stops the form" {
  tab = open_exhibit()
  tab.click("Edit herd")
  for entry in ["2.5", "-1", "61", "many", ""] {
    tab.type("Males aged 3", entry)
    tab.click("Gather this herd")
    expect tab.is_visible("Your herd") and tab.value("Males aged 3") == entry
  }

  tab.click("A settled herd")
  tab.click("Replace them")
  expect tab.value("Males aged 3") == "14"
  tab.click("Gather this herd")
  expect not tab.is_visible("Your herd")
}

test "an entry that's out of range is told the range, and one at its limit is taken" {
  set_time_limit(120s)  // It sends the form 27 times.
  tab = open_exhibit()
  for (field, most) in [
    ("Females aged 0", 60),
    ("Males aged 7", 60),
    ("Calves: females who survive", 100),
    ("Young: males who survive", 100),
    ("Elders: a harsh winter kills", 100),
    ("Percent of adult cows who calve", 100),
    ("Percent of elder cows who calve", 100),
    ("Calves the grass feeds with ease", 120),
    ("Percent of births lost to a harsh winter", 100),
  ] {
    tab.click("Edit herd")
    for entry in [-1, most + 1] {
      tab.type(field, "{entry}")
      tab.click("Gather this herd")
      expect tab.texts(messages) == ["Enter a whole number from 0 to {most}."]
      expect tab.is_focused(field)
    }

    tab.type(field, "{most}")
    tab.click("Gather this herd")
    expect not tab.is_visible("Your herd")
  }
}

test "each bad entry is told why under its own row, and nothing is saved" {
  tab = open_exhibit()
  tab.click("Edit herd")
  for (field, entry) in [
    ("Females aged 7", "2.5"),
    ("Males aged 2", ""),
    ("Young: males who survive", "many"),
    ("Calves the grass feeds with ease", "200"),
  ] {
    tab.type(field, entry)
  }

  expect tab.count(css("input.wrong")) == 4
  expect tab.texts(css(".outlook")) == ["Correct the red boxes to see how this herd would fare."]
  tab.click("Gather this herd")
  expect tab.texts(messages) == [
    "Enter a whole number.",
    "This is required.",
    "Enter a whole number.",
    "Enter a whole number from 0 to 120.",
  ]
  expect tab.stored(:local, "plan") is none

  // The messages push no field out of its row.
  expect tab.bounding_box("Females aged 7").y == tab.bounding_box("Males aged 7").y
  expect tab.bounding_box("Young: males who survive").y
    == tab.bounding_box("Young: a harsh winter kills").y
  expect tab.bounding_box("Males aged 7").y
    < tab.bounding_boxes(messages)[0].y
    < tab.bounding_box("Males aged 6").y

  tab.click("A settled herd")
  tab.click("Replace them")
  expect tab.count(messages) == 0 and tab.count(css("input.wrong")) == 0
}

test "a bad number turns its own box red and no other, until it's put back" {
  outlook = "317 bison. In mild years they'd have 46 calves next spring, and number 330 in year 40."
  tab = open_still(Preset.settled.plan(), 0, [])
  tab.click("Edit herd")
  expect tab.texts(css(".outlook")) == [outlook]
  for box in [
    "Females aged 2",
    "Males aged 9",
    "Calves: females who survive",
    "Adults: males who survive",
    "Elders: a harsh winter kills",
    "Percent of adult cows who calve",
    "Percent of elder cows who calve",
    "Calves the grass feeds with ease",
    "Percent of births lost to a harsh winter",
  ] {
    number = tab.value(box)
    tab.type(box, "121")
    expect tab.count(css("input.wrong")) == 1 and tab.name_of(css("input.wrong")) == box
    expect not tab.is_visible(outlook)
    tab.type(box, number)
    expect tab.count(css("input.wrong")) == 0 and tab.texts(css(".outlook")) == [outlook]
  }
}

test "a canceled edit leaves no trace" {
  tab = open_exhibit()
  tab.click("Edit herd")
  tab.type("Females aged 0", "1")
  tab.click("Cancel")
  expect tab.texts(sum) == ["170", "+ 147", "= 317"]
  tab.click("Edit herd")
  expect tab.value("Females aged 0") == "22"
}

test "a herd that can't be saved is shown all the same" {
  tab = open_exhibit()
  tab.set_storage_full(true)
  tab.click("Edit herd")
  tab.click("Newly released")
  tab.click("Gather this herd")
  expect tab.texts(sum) == ["26", "+ 12", "= 38"]
}

test "Escape doesn't lose what a guide has typed" {
  tab = open_exhibit()
  tab.click("Edit herd")
  tab.type("Females aged 0", "1")
  tab.press("escape")
  tab.click("Edit herd")
  expect tab.value("Females aged 0") == "1"
}

type Interruption = escape | reload | escape_and_reload | closed_tab

test "unsent entries outlast any interruption, until they're gathered or canceled" {
  set_time_limit(120s)  // It opens the editor twelve times, and the page four.
  var tab = open_still(Preset.settled.plan(), 0, [])
  for i, interruption in Interruption.all {
    before = tab.texts(sum)
    tab.click("Edit herd")
    tab.click("Newly released")
    if i > 0 { tab.click("Replace them") }
    tab.type("Females aged 15", "{i + 1}")
    tab.type("Males aged 15", "ma")
    if interruption is :escape | :escape_and_reload { tab.press("escape") }
    if interruption is :reload | :escape_and_reload { tab.reload() }
    if interruption is :closed_tab {
      tab.close()
      tab = open_tab("/")
    }

    expect tab.texts(sum) == before

    tab.click("Edit herd")
    expect ["Females aged 0", "Females aged 15", "Males aged 15"].map(box => tab.value(box))
      == ["3", "{i + 1}", "ma"]
    tab.click("Cancel")
    tab.click("Edit herd")
    expect tab.value("Females aged 0") == "22"
    tab.type("Males aged 15", "{i + 2}")
    tab.click("Gather this herd")
    expect tab.texts(sum) == ["170", "+ {148 + i}", "= {318 + i}"]
  }
}

test "a herd that's gathered in one tab keeps what another tab has saved meanwhile" {
  (one, other) = (open_still(Preset.settled.plan(), 0, []), open_tab("/"))
  one.click("Edit herd")
  one.type("Percent of adult cows who calve", "60")
  other.click("Edit herd")
  other.type("Females aged 15", "9")
  other.click("Gather this herd")
  one.click("Gather this herd")
  expect one.has_text(css("form"), "this has changed since you opened it")
  one.click("Gather this herd")

  var both = Preset.settled.plan()
  both.rates.adult_births = 60
  both.herd.groups[15].cows = 9
  expect json.decode<Plan>(one.stored(:local, "plan") else "") == both
}

test "if two tabs have both changed the counts, the guide is asked whose to keep" {
  set_time_limit(120s)  // It has the editor open in two tabs.
  (choice, females) = each(("Keep mine", "149"), ("Use theirs", "177"))
  (one, other) = (open_still(Preset.settled.plan(), 0, []), open_tab("/"))
  one.click("Edit herd")
  one.type("Females aged 0", "1")
  other.click("Edit herd")
  other.type("Females aged 15", "9")
  other.click("Gather this herd")
  one.click("Gather this herd")
  expect other.texts(sum)[0] == "177"
  one.click(choice)
  one.click("Gather this herd")
  expect other.texts(sum)[0] == females and not one.is_visible("Your herd")
}

test "one press on a starting herd doesn't wipe what a guide has typed" {
  tab = open_still(Preset.settled.plan(), 0, [])
  tab.click("Edit herd")
  tab.type("Females aged 0", "1")
  tab.click("Newly released")
  expect tab.value(css(`[aria-label="Females aged 0"]`)) == "1"
  tab.click("Keep them")
  expect tab.value("Females aged 0") == "1"
  tab.click("Newly released")
  tab.press("escape")
  expect tab.value("Females aged 0") == "1"
  tab.click("Newly released")
  tab.click("Replace them")
  expect tab.value("Females aged 0") == "3"

  // From one starting herd to another, there's nothing to lose.
  tab.click("An aging herd")
  expect tab.value("Females aged 0") == "4"
}

test "the editor warns of the ceiling as the guide types, and the herd can still be gathered" {
  warning = css(".ceiling")
  var plan = teeming_plan
  plan.rates.adult_births = 10
  tab = open_still(plan, 0, [])
  tab.click("Edit herd")
  expect tab.texts(warning) == [""]
  tab.type("Percent of adult cows who calve", "100")
  expect tab.texts(warning) == [
    "The ceiling of 120 calves first cuts this herd's births in year 3. This can hide the echo.",
  ]
  tab.click("Gather this herd")
  expect json.decode<Plan>(tab.stored(:local, "plan") else "") == teeming_plan

  tab.click("Edit herd")
  expect tab.has_text(warning, "in year 3.")
  for i, preset in Preset.all {
    tab.click(preset.title)
    if i == 0 { tab.click("Replace them") }
    expect tab.texts(warning) == [""]
  }
}

// These two are as the page stored them when the grass's number was still a hard limit.
const old_saved_herd = `{"herd":{"groups":[`
  + `{"cows":20,"bulls":0},{"cows":0,"bulls":0},{"cows":0,"bulls":0},{"cows":40,"bulls":1},`
  + `{"cows":0,"bulls":0},{"cows":0,"bulls":0},{"cows":0,"bulls":0},{"cows":0,"bulls":0},`
  + `{"cows":0,"bulls":0},{"cows":0,"bulls":0},{"cows":0,"bulls":0},{"cows":0,"bulls":0},`
  + `{"cows":0,"bulls":0},{"cows":0,"bulls":0},{"cows":0,"bulls":0},{"cows":0,"bulls":0}]},`
  + `"rates":{"survival":[{"cows":100,"bulls":100,"harsh_toll":100},`
  + `{"cows":100,"bulls":100,"harsh_toll":0},{"cows":100,"bulls":100,"harsh_toll":0},`
  + `{"cows":100,"bulls":100,"harsh_toll":0}],`
  + `"adult_births":100,"elder_births":0,"births_lost_when_harsh":50,"calf_limit":20}}`

const old_draft = `{"id":"b3bb0b6f-0045-493c-81b5-1cc762ab8d19","place":"/#herd","path":"/",`
  + `"key":"herd[]","presets":[],"changes":[[["calf_limit"],`
  + `"{\"kind\":\"number\",\"isOptional\":false,\"names\":[],\"parts\":[],`
  + `\"rowKey\":null,\"hasPassword\":false}",`
  + `[0,"44","44",null,false,[]],[0,"20","20",null,false,[]]]],`
  + `"fields":{"calf_limit":[{"label":"Most calves the grass can feed","text":"20"}]},`
  + `"changedAt":1803891600000}`

test "a herd from when the grass's number was a hard limit keeps its numbers, and has an echo" {
  tab = open_exhibit()
  tab.store(:local, "plan", old_saved_herd)
  tab.reload()
  tab.click("Winter 1")
  tab.type("Year", "3")
  expect tab.texts(sum) == ["78", "+ 25", "− 0", "= 103"]
  tab.click(notch_button(0))
  expect tab.texts(card) == ["5 missing at age 0"]
  tab.click("Edit herd")
  expect tab.value("Calves the grass feeds with ease") == "20"
  tab.click("Gather this herd")
  expect json.decode<Plan>(tab.stored(:local, "plan") else "") == crowded_plan
}

test "unsent entries from when the grass's number was a hard limit are kept, but it's no limit" {
  tab = open_exhibit()
  tab.store(:unsent, "stet-draft/b3bb0b6f-0045-493c-81b5-1cc762ab8d19", old_draft)
  tab.reload()
  tab.click("Edit herd")
  expect tab.value("Calves the grass feeds with ease") == "20"

  // The rates call for 50.61 calves, so the grass allows 27.65.
  expect tab.has_text(css(".outlook"), "they'd have 28 calves next spring")
}
