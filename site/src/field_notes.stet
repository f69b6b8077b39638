// Says what's happening this year, and what to try next.
import ./census { Year }
import ./clock
import ./exhibit
import ./focus
import ./history { History, Spot }
import ./notches { Notch, notches_in }

data Note { title: Text, body: Text }

pub view FieldNotes() {
  live note = note_for(exhibit.history, clock.year)
  live notches = notches_in(exhibit.reruns, clock.year)
  live missing = @notches.sum(notch => notch.missing)

  <article class="field-notes">
    <h2>{@note.title}</h2>
    <p>{@note.body}</p>
    if @missing > 0 {
      <p class="shortfall">
        "With only mild winters there would be {exhibit.history.mild[clock.year].herd.size()} bison. "
        "The pale figures are the " <b>"{@missing} missing"</b> "."
      </p>
      <p class="hint">"Point at a notch to trace it back, or pick one:"</p>
      <div class="notches">
        for notch in @notches key notch.spot.age { <NotchButton notch={notch}/> }
      </div>
    }
  </article>
}

view NotchButton(notch: Notch) {
  blamed = if notch.winter is some(winter) { "winter {winter}" } else { "no single winter" }

  <button
    class="small"
    aria-label="Trace age {notch.spot.age}, {notch.missing} missing, {blamed}"
    on.click={focus.follow(notch.spot)}
  >
    "Age {notch.spot.age} " <b>"−{notch.missing}"</b> " " <small>{blamed}</small>
  </button>
}

fn note_for(history: History, year: Year) -> Note {
  size = history.actual[year].herd.size()
  shortfall = history.mild[year].herd.size() - size
  unborn = history.missing(Spot { year, age: 0 })
  if size == 0 {
    Note { title: "The prairie is empty", body: "There are no bison in this herd now." }
  } else if shortfall == 0 {
    note_for_whole_herd(history, year)
  } else if history.winters.weather(year) is :harsh {
    Note {
      title: "The snow was deep",
      body: "Spring comes, but a generation can never gain animals back. Watch the gaps climb.",
    }
  } else if unborn > 0 {
    Note {
      title: "An echo in the births",
      body: "This winter was mild, yet the herd is {unborn.with_noun("calf", "calves")} short. "
        + "The animals who would have been their parents are missing.",
    }
  } else {
    Note {
      title: "The notch climbs",
      body: "No calves are missing this spring. Every survivor is a year older, "
        + "and the gaps have moved up with them.",
    }
  }
}

fn note_for_whole_herd(history: History, year: Year) -> Note {
  if history.winters.harsh.filter(winter => winter > year).min() is some(next) {
    Note {
      title: "Winter {next} will be harsh",
      body: "Nothing is missing now. Play the years to see what it does.",
    }
  } else if history.winters.harsh.is_empty() {
    Note {
      title: "Every figure is one bison",
      body: "Red calves stand at the bottom, and gray elders on top. "
        + "Each year the survivors climb one row. Send a harsh winter, or pick some on the "
        + "timeline, and see how long the herd remembers.",
    }
  } else {
    Note {
      title: "No notch is left",
      body: "The herd is just as it would be if every winter had been mild.",
    }
  }
}
