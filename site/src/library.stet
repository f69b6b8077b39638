// The kept lessons. No other file can change them, and each change is made to the newest that any
// tab has saved.
import storage
import widgets/dialog
import widgets/toasts
import ./lesson { Lesson, Stop }
import ./shelf { Shelf, StopPlace }

// This area outlasts a crash of the browser.
live saved = storage.slot("lessons", Shelf(), area: :unsent)

pub live kept = @saved.value
pub live is_unreadable = @saved.is_unreadable
pub live is_unstored = @saved.has_failed

// Asks before replacing a lesson, and again if another tab has changed it by the time of the
// answer. Returns none if the guide declines.
pub fn keep(lesson: Lesson) -> Lesson? {
  var agreed: Lesson? = none
  loop {
    replacing = copy agreed
    @saved.change(it => it.keep(lesson, replacing)) catch :taken(other) {
      if not await may_replace(other) { return none }
      agreed = other
      continue
    }

    return lesson
  }
}

fn may_replace(lesson: Lesson) -> Bool {
  await dialog.confirm(
    "Replace “{lesson.name}”?",
    detail: "A lesson is already kept under that name.",
    accept: "Replace it",
    decline: "Leave it",
    is_destructive: true,
  )
}

pub fn set_stop(place: StopPlace, wanted: Stop?) { @saved.change(it => it.set_stop(place, wanted)) }

pub action delete(name: Text) {
  // Stopping an earlier call would take its Undo away.
  overlap if running

  deleted = @saved.change(it => it.remove(name)) else return
  var news = "“{deleted.name}” was deleted."
  while await toasts.show_with_button(news, "Undo") {
    _ = await keep(deleted) catch refusal {
      news = "“{deleted.name}” can't come back yet. {refusal}"
      continue
    }

    return
  }
}
