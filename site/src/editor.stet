// The form in which a guide enters a herd. Nothing changes until all of it is valid and sent.
import widgets/dialog
import ./census { last_year, youngest_sire }
import ./herd { Herd, age_count, most_in_a_row, oldest_age }
import ./history { Plan, Winters, project }
import ./presets { Preset }
import ./rates { Rates, Stage }

pub view Editor(current: Plan, on.save: Plan, on.close) {
  var draft = current

  // A preset replaces the fields, so that nothing half typed is left in them.
  var presets_taken = 0

  // A stray click outside doesn't close this kind of dialog, and so can't lose the entries.
  <dialog.AlertDialog class="editor" aria-label="Your herd" on.close={on.close()}>
    <form on.submit={on.save(@draft)}>
      <header>
        <h2>"Your herd"</h2>
        <div class="row" role="group" aria-label="Herds to start from">
          "Start from"
          for preset in Preset.all {
            <button
              type="button"
              class="small"
              on.click={(@draft, @presets_taken) = (preset.plan(), @presets_taken + 1)}
            >
              {preset.title}
            </button>
          }
        </div>
      </header>
      <div class="parts" key={@presets_taken}>
        <HerdFields herd={edit @draft.herd}/>
        <div class="stack">
          <SurvivalFields rates={edit @draft.rates}/>
          <BirthFields rates={edit @draft.rates}/>
          <small>
            "Each age holds up to {most_in_a_row} of each sex. No bison lives past {oldest_age}, "
            "and no calf is born without a bull aged {youngest_sire} or more."
          </small>
        </div>
      </div>
      <footer>
        <p class="outlook">{outlook(@draft)}</p>
        <button type="button" on.click={on.close()}>"Cancel"</button>
        <button class="primary" disabled={@draft.herd.size() == 0}>"Gather this herd"</button>
      </footer>
    </form>
  </dialog.AlertDialog>
}

fn outlook(plan: Plan) -> Text {
  if plan.herd.size() == 0 { return "A herd needs at least one bison." }
  years = project(plan, Winters {})
  calves = years[1].births.size().with_noun("calf", "calves")
  "{plan.herd.size()} bison. In mild years they'd have {calves} next spring, "
    + "and number {years[last_year].herd.size()} in year {last_year}."
}

view HerdFields(edit herd: Herd) {
  live widest = max(@herd.groups.map(group => Int(max(group.cows, group.bulls))).max() else 0, 1)

  <section class="ages">
    <h3 class="cows">"Females"</h3>
    <h3>"Age"</h3>
    <h3 class="bulls">"Males"</h3>
    for age in reverse 0..age_count {
      group = @herd.groups[age]
      <div class="bar cows" style.width="{group.cows * 100 / @widest}%"></div>
      <input
        inputmode="numeric"
        required
        aria-label="Females aged {age}"
        value={edit @herd.groups[age].cows}
      />
      <span>"{age}"</span>
      <input
        inputmode="numeric"
        required
        aria-label="Males aged {age}"
        value={edit @herd.groups[age].bulls}
      />
      <div class="bar bulls" style.width="{group.bulls * 100 / @widest}%"></div>
    }
  </section>
}

view SurvivalFields(edit rates: Rates) {
  <section>
    <h3>"Survival, in percent"</h3>
    <div class="survival">
      <span></span>
      <small>"Females who survive a mild winter"</small>
      <small>"Males who survive a mild winter"</small>
      <small>"Of those, a harsh winter kills"</small>
      for i, stage in Stage.all key i {
        <span>{stage.title} <small>"age {stage.ages}"</small></span>
        <input
          inputmode="numeric"
          required
          aria-label="{stage.title}: females who survive"
          value={edit @rates.survival[i].cows}
        />
        <input
          inputmode="numeric"
          required
          aria-label="{stage.title}: males who survive"
          value={edit @rates.survival[i].bulls}
        />
        <input
          inputmode="numeric"
          required
          aria-label="{stage.title}: a harsh winter kills"
          value={edit @rates.survival[i].harsh_toll}
        />
      }
    </div>
  </section>
}

view BirthFields(edit rates: Rates) {
  <section class="births">
    <h3>"Births"</h3>
    <label>
      "Percent of adult cows who calve"
      <input inputmode="numeric" required value={edit @rates.adult_births}/>
    </label>
    <label>
      "Percent of elder cows who calve"
      <input inputmode="numeric" required value={edit @rates.elder_births}/>
    </label>
    <label>
      "Most calves the grass can feed"
      <input inputmode="numeric" required value={edit @rates.calf_limit}/>
    </label>
    <label>
      "Percent of births lost to a harsh winter"
      <input inputmode="numeric" required value={edit @rates.births_lost_when_harsh}/>
    </label>
  </section>
}
