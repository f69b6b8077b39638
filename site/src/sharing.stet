// A lesson's address, and opening the lesson that the page's own address holds.
import browser
import router
import widgets/toasts
import ./exhibit
import ./lesson { Lesson }
import ./lessons
import ./link

const refusal =
  "This link can't be opened. It's cut short or damaged, or its lesson breaks a limit. "
    + "Nothing here has changed. Ask for the whole link again."

pub fn address_of(lesson: Lesson) -> Text {
  "{window.origin}{bare_address()}#{link.fragment_for(lesson)}"
}

fn bare_address() -> Text { router.url.cut('#').0 }

// Only a toast that has a button can be taken away, which stopping this does.
action refuse() {
  restart if running

  _ = await toasts.show_with_button(refusal, "OK", kind: :error, duration: 0s)
}

// This comes before open_link, so that it spares the refusal of a link that the page is loaded
// with.
task withdraw_refusal {
  restart on exhibit.visit_id

  if exhibit.visit_id is not none { refuse.stop() }
}

task open_link {
  restart on router.fragment()

  fragment = router.fragment()
  if not link.is_link(fragment) { return }
  if link.lesson_in(fragment) is some(lesson) {
    _ = await lessons.open(lesson, source: :link)
  } else {
    refuse()
  }

  // If the link stayed in the address, a reload would open it afresh, even once it's been closed.
  router.replace(Href.on_this_site(bare_address()) else "/")
}
