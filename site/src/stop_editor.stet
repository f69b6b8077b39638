// The form in which a guide adds, rewords or removes a stop.
import unicode
import widgets/dialog
import ./herd { Age }
import ./lesson { Caption, Stop, longest_caption }
import ./library
import ./shelf { StopPlace }

// `age` is that of the notch which the stop follows.
pub view StopEditor(place: StopPlace, age: Age?, on.close) {
  var typed: Text = place.seen?.caption else ""
  var problem = ""
  live length = unicode.trim(@typed).char_count()

  fn save() {
    caption = Caption.of(unicode.trim(@typed)) else {
      @problem = "Enter a caption of 1 to {longest_caption} characters."
      return
    }

    set(Stop { year: place.year, age, caption })
  }

  fn set(wanted: Stop?) {
    library.set_stop(place, wanted) catch refusal {
      @problem = "{refusal}"
      return
    }

    on.close()
  }

  // A stray click outside doesn't close this kind of dialog, and so doesn't lose the caption.
  <dialog.AlertDialog aria-label="The stop in year {place.year}" on.close={on.close()}>
    <form on.submit={save()}>
      <hgroup>
        <h2>"The stop in year {place.year}"</h2>
        <p>
          if age is some(followed) {
            "It follows the notch at age {followed}."
          } else {
            "It follows no notch."
          }
        </p>
      </hgroup>
      <label>
        "Caption"
        <textarea autofocus rows="4" value={edit @typed} on.input={@problem = ""}></textarea>
      </label>
      <small class.danger={@length > longest_caption}>
        "{@length} of {longest_caption} characters"
      </small>
      <p class="danger" role="alert">{@problem}</p>
      <footer>
        if place.seen is not none {
          <button type="button" class="ghost danger remove" on.click={set(none)}>
            "Remove stop"
          </button>
        }
        <button type="button" on.click={on.close()}>"Cancel"</button>
        <button class="primary">"Save stop"</button>
      </footer>
    </form>
  </dialog.AlertDialog>
}
