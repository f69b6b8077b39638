import ./herd { Herd }
import ./samples { lesson_of, two_winters }

// A link to "Two winters", with one piece of its JSON changed.
pub fn forged(piece: Str, replacement: Str) -> Text {
  text = json.encode(two_winters)
  if not text.contains(piece) { panic("The lesson has no {piece}.") }
  prefix + codec.base64_url(text.replace(piece, replacement))
}

test "a link is refused wherever it's cut short" {
  whole = fragment_for(two_winters)
  expect lesson_in(whole) == two_winters
  for size in 1..whole.size {
    expect is_link(whole.first_bytes(size)) and lesson_in(whole.first_bytes(size)) is none
  }

  expect not is_link("") and not is_link("top")
}

fn more_stops(count: Int) -> Text {
  `"stops":[` + List.filled_by(count, i => `{"year":` + "{20 + i}" + `,"caption":"a"},`).join("")
}

test "a link at any limit is taken, and one past it is refused" {
  cases: List<(Text, Text, Text)> = [
    (`"cows":22`, `"cows":60`, `"cows":61`),
    (`"bulls":22`, `"bulls":0`, `"bulls":-1`),
    (`"harsh_toll":80`, `"harsh_toll":100`, `"harsh_toll":101`),
    (`"adult_births":51`, `"adult_births":100`, `"adult_births":101`),
    (`"calf_limit":44`, `"calf_limit":120`, `"calf_limit":121`),
    ("[1,6]", "[1,6,40]", "[1,6,41]"),
    ("[1,6]", "[1,6,2]", "[1,6,0]"),
    ("[1,6]", "[6,1]", "[1,6,1]"),
    (`"year":1,`, `"year":40,`, `"year":41,`),
    (`"year":1,`, `"year":0,`, `"year":4,`),
    (`"year":1,`, `"year":1,"age":0,`, `"year":0,"age":0,`),
    (`"stops":[`, more_stops(5), more_stops(6)),
    ("Two winters", "a".repeat(40), "a".repeat(41)),
    ("Two winters", "a", " "),
    ("Its echo.", "a".repeat(200), "a".repeat(201)),
    ("Its echo.", "a", ""),
  ]

  for (piece, at_limit, past_limit) in cases {
    expect lesson_in(forged(piece, at_limit)) is not none
    expect lesson_in(forged(piece, past_limit)) is none
  }
}

test "a link to a herd with no bison is refused" {
  var lesson = lesson_of("Empty", [])
  lesson.setup.plan.herd = Herd {}
  expect lesson_in(fragment_for(lesson)) is none
  lesson.setup.plan.herd.groups[15].bulls = 1
  expect lesson_in(fragment_for(lesson)) == lesson
}
