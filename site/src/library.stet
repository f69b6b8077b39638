// The kept lessons. No other file can change them, and each change is made to the newest that any
// tab has saved.
import storage
import widgets/dialog
import widgets/toasts
import ./lesson { Lesson, Stop, in_words }
import ./shelf { Refusal, Shelf, StopPlace }
import ./visit { Visit }

// This area outlasts a crash of the browser.
live saved = storage.slot("lessons", Shelf(), area: :unsent)

pub live shelf = @saved.value
pub live is_unreadable = @saved.is_unreadable
pub live is_unstored = @saved.has_failed

// Stores a lesson with its own stops. Returns false if the guide won't replace its namesake.
pub fn store_whole(lesson: Lesson) -> Bool {
  warning = "The lesson that's kept under that name will be lost, along with its stops."
  done = await with_consent(warning, (shelf, replacing) => shelf.put(lesson, replacing))
  done is not none
}

// Stores what's on show, with the stops of the lesson that it replaces or is a copy of. Returns it
// as it's kept, or none if the guide won't replace its namesake.
pub fn store_with_inherited_stops(offered: Lesson, visit: Visit?) -> Lesson? {
  warning = "It will take the herd, rates and winters that are on show, and keep its stops."
  (lesson, donor) = try await with_consent(
    warning,
    (shelf, replacing) => shelf.put_with_inherited_stops(offered, visit, replacing),
  )
  tell_of_lost_notches(donor, lesson)
  lesson
}

// Asks before replacing a lesson, and again if another tab has changed it by the time of the
// answer.
fn with_consent<R: Owned>(
  warning: Str,
  change: pure fn(edit Shelf, Lesson?) -> R fails Refusal,
) -> R? {
  var agreed: Lesson? = none
  loop {
    replacing = copy agreed
    return @saved.change(it => change(edit it, replacing)) catch :taken(other) {
      if not await may_replace(other, warning) { return none }
      agreed = other
      continue
    }
  }
}

fn may_replace(lesson: Lesson, warning: Str) -> Bool {
  await dialog.confirm(
    "Replace “{lesson.name}”?",
    detail: warning,
    accept: "Replace it",
    decline: "Leave it",
    is_destructive: true,
  )
}

fn tell_of_lost_notches(donor: Lesson, saved: Lesson) {
  years = donor.stops.filter(stop => not saved.stops.has(stop)).map(stop => stop.year).sorted()
  news = match years {
    [] => return
    [year] => "Year {year}'s notch is gone, so that stop now follows none."
    else => "The notches of years {in_words(years)} are gone, so those stops now follow none."
  }

  toasts.show(news, kind: :warning, duration: 0s)
}

pub fn set_stop(place: StopPlace, wanted: Stop?) { @saved.change(it => it.set_stop(place, wanted)) }

pub action delete(name: Text) {
  // Stopping an earlier call would take its Undo away.
  overlap if running

  deleted = @saved.change(it => it.remove(name)) else return
  var news = "“{deleted.name}” was deleted."
  while await toasts.show_with_button(news, "Undo") {
    _ = await store_whole(deleted) catch refusal {
      news = "“{deleted.name}” can't come back yet. {refusal}"
      continue
    }

    return
  }
}
