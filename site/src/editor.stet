// The form in which a guide enters a herd. Nothing changes until all of it is valid and sent.
import calls
import drafts
import editing { Draft }
import form_state
import widgets/dialog
import ./census { last_year, most_calves, youngest_sire }
import ./entries { Entries, entries_for }
import ./herd { Count, Group, age_count, most_in_a_row, oldest_age }
import ./history { Plan, Winters, first_year_at_ceiling, project }
import ./presets { Preset }
import ./rates { CalfCount, Percent, Stage, Survival }

pub view Editor(current: Plan, draft_name: Str, on.save: Plan, on.close) {
  // With a draft, a field that's out of range is told so in its type's own sentence.
  var draft = Draft.of(entries_for(current))
  live plan = @draft.value().map(entries => entries.plan())
  live ceiling_year = if @plan is some(plan) { first_year_at_ceiling(plan) } else { none }

  // Taking an Edit has the form ask first if another tab has changed the same part.
  fn save(entries: calls.Edit<Entries>) { on.save(form_state.typed(entries).plan()) }

  fn start_from(preset: Preset) {
    is_own_work = not Preset.all.any(each => @plan == each.plan())
    if is_own_work and not await may_replace() { return }
    @draft.set(entries_for(preset.plan()))
  }

  // A stray click outside doesn't close this kind of dialog. Escape does, but the draft is kept.
  <dialog.AlertDialog class="editor" aria-label="Your herd" on.close={on.close()}>
    <form
      edits={edit @draft}
      key="herd"
      on.submit={
        save(form)

        // Without this, the entries would come back as unsent when the form next opens.
        form.reset()
      }
    >
      <header>
        <h2>"Your herd"</h2>
        <div class="row" role="group" aria-label="Herds to start from">
          "Start from"
          for preset in Preset.all {
            <button type="button" class="small" on.click={await start_from(preset)}>
              {preset.title}
            </button>
          }
        </div>
      </header>
      <drafts.Autosave name={draft_name}/>
      <div class="parts">
        <HerdFields groups={edit @draft.groups}/>
        <div class="stack">
          <SurvivalFields survival={edit @draft.survival}/>
          <BirthFields entries={edit @draft}/>
          <small>
            "Each age holds up to {most_in_a_row} of each sex. No bison lives past {oldest_age}, "
            "and no calf is born without a bull aged {youngest_sire} or more."
          </small>
        </div>
      </div>
      <footer>
        <div class="forecast">
          <p class="outlook">{outlook(@plan)}</p>
          <p class="ceiling" role="status">
            if @ceiling_year is some(year) {
              "The ceiling of {most_calves} calves first cuts this herd's births in year {year}. "
              "This can hide the echo."
            }
          </p>
        </div>
        <button
          type="button"
          on.click={
            // Closing alone would keep the entries, as Escape does.
            form.reset()
            on.close()
          }
        >
          "Cancel"
        </button>
        <button class="primary" disabled={@plan?.herd.size() == 0}>"Gather this herd"</button>
      </footer>
    </form>
  </dialog.AlertDialog>
}

fn may_replace() -> Bool {
  await dialog.confirm(
    "Replace your own numbers?",
    accept: "Replace them",
    decline: "Keep them",
    is_destructive: true,
  )
}

fn outlook(entered: Plan?) -> Text {
  plan = entered else return "Correct the red boxes to see how this herd would fare."
  if plan.herd.size() == 0 { return "A herd needs at least one bison." }
  years = project(plan, Winters {})
  calves = years[1].births.size().with_noun("calf", "calves")
  "{plan.herd.size()} bison. In mild years they'd have {calves} next spring, "
    + "and number {years[last_year].herd.size()} in year {last_year}."
}

view HerdFields(edit groups: Draft<List<Group>>) {
  // A box that has no valid count has no bar.
  live cows = @groups.map(group => Int(group.cows.value() else 0))
  live bulls = @groups.map(group => Int(group.bulls.value() else 0))

  // The bars are scaled to the largest count, or to 1 in an empty herd.
  live widest = max((@cows + @bulls).max() else 0, 1)

  <section class="ages">
    <h3 class="cows">"Females"</h3>
    <h3>"Age"</h3>
    <h3 class="bulls">"Males"</h3>
    for age in reverse 0..age_count {
      <div class="bar cows" style.width="{@cows[age] * 100 / @widest}%"></div>
      <CountBox aria-label="Females aged {age}" number={edit @groups[age].cows}/>
      <span>"{age}"</span>
      <CountBox aria-label="Males aged {age}" number={edit @groups[age].bulls}/>
      <div class="bar bulls" style.width="{@bulls[age] * 100 / @widest}%"></div>
    }
  </section>
}

view SurvivalFields(edit survival: Draft<List<Survival>>) {
  <section>
    <h3>"Survival, in percent"</h3>
    <div class="survival">
      <span></span>
      <small>"Females who survive a mild winter"</small>
      <small>"Males who survive a mild winter"</small>
      <small>"Of those, a harsh winter kills"</small>
      for i, stage in Stage.all key i {
        <span>{stage.title} <small>"age {stage.ages}"</small></span>
        <PercentBox
          aria-label="{stage.title}: females who survive"
          number={edit @survival[i].cows}
        />
        <PercentBox aria-label="{stage.title}: males who survive" number={edit @survival[i].bulls}/>
        <PercentBox
          aria-label="{stage.title}: a harsh winter kills"
          number={edit @survival[i].harsh_toll}
        />
      }
    </div>
  </section>
}

view BirthFields(edit entries: Draft<Entries>) {
  <section class="births">
    <h3>"Births"</h3>
    <label>
      "Percent of adult cows who calve"
      <PercentBox number={edit @entries.adult_births}/>
    </label>
    <label>
      "Percent of elder cows who calve"
      <PercentBox number={edit @entries.elder_births}/>
    </label>
    <label>
      "Calves the grass feeds with ease"
      <CalvesBox aria-describedby="grass-note" number={edit @entries.calf_limit}/>
    </label>
    <small id="grass-note">
      "Of the calves that the birth rates call for beyond that number, one in four is born."
    </small>
    <label>
      "Percent of births lost to a harsh winter"
      <PercentBox number={edit @entries.births_lost_when_harsh}/>
    </label>
  </section>
}

// A view can't be generic over a draft, so each range of numbers has a box of its own.
view CountBox(edit number: Draft<Count>, ...NumberBox) {
  <NumberBox entered={@number.value()} value={edit @number} .../>
}

view PercentBox(edit number: Draft<Percent>, ...NumberBox) {
  <NumberBox entered={@number.value()} value={edit @number} .../>
}

view CalvesBox(edit number: Draft<CalfCount>, ...NumberBox) {
  <NumberBox entered={@number.value()} value={edit @number} .../>
}

// It's red unless what's entered is a number in its range.
view NumberBox(entered: Int?, ...input) {
  <input inputmode="numeric" required class.wrong={entered is none} .../>
}
