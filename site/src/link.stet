// A whole lesson, as the part of an address that follows its `#`.
import codec
import json
import ./census { last_year }
import ./lesson { Lesson }

const prefix = "lesson="

pub fn fragment_for(lesson: Lesson) -> Text { prefix + codec.base64_url(json.encode(lesson)) }

// A link may have been cut short anywhere, even in its prefix.
pub fn is_link(fragment: Str) -> Bool {
  fragment.starts_with(prefix) or (not fragment.is_empty() and prefix.starts_with(fragment))
}

// The limits that a Lesson's type doesn't hold it to.
pub fn is_sound(lesson: Lesson) -> Bool {
  claim result
    == (lesson.setup.plan.herd.size() > 0
      and lesson.has_its_notches()
      and every winter in 1..=last_year {
        lesson.setup.winters.harsh.count(it => it == winter) <= 1
      })

  for winter in 1..=last_year {
    if lesson.setup.winters.harsh.count(it => it == winter) > 1 { return false }
  }

  lesson.setup.plan.herd.size() > 0 and lesson.has_its_notches()
}

pub fn lesson_in(fragment: Str) -> Lesson? {
  claim if result is some(found) { is_sound(found) }

  // Wherever a link is opened, it gives the lesson that it was copied from.
  claim every sent: Lesson {
    if is_sound(sent) and fragment == fragment_for(sent) { result == sent }
  }

  bytes = try codec.from_base64(try fragment.strip_prefix(prefix))
  lesson = try json.try_decode<Lesson>(try bytes.utf8())
  if is_sound(lesson) { lesson } else { none }
}
