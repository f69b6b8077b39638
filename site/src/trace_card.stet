// Tells the story of one notch.
import browser
import icons { Icon }
import ./exhibit
import ./focus
import ./history { Spot }
import ./tracing { Thread, Trace }

pub view TraceCard(traced: Trace) {
  live spot = traced.spot
  live is_followed = focus.followed == @spot
  var out_of_sight = 0

  fn watch(account: HTMLElement) {
    loop {
      @out_of_sight = count_cut_off(account)
      _ = await Window.next_frame()
    }
  }

  <article class="trace">
    <header>
      <h2>"{exhibit.history.missing(@spot)} missing at age {@spot.age}"</h2>
      if @is_followed {
        <button class="ghost icon small" aria-label="Stop following" on.click={focus.let_go()}>
          <Icon name={icons.x}/>
        </button>
      }
    </header>
    <div class="account" key={@spot.birth_year()} on.mount={await watch(element)}>
      <p class="comparison">
        "In year {@spot.year} this generation has "
        <b class="alive">"{exhibit.history.group(@spot).size()} bison"</b>
        ". With only mild winters it would have "
        <b class="mild">"{exhibit.history.mild_group(@spot).size()}"</b>
        "."
      </p>
      <Life life={traced.life}/>
      <ul>
        for thread in traced.threads.sorted_by(each => -each.gain) {
          <Blame thread={thread} born={@spot.birth_year()} can_remove={@is_followed}/>
        }
      </ul>
    </div>
    <p class="out-of-sight">
      if @out_of_sight > 0 {
        "{@out_of_sight.with_noun("winter is", "winters are")} out of sight."
      }
    </p>
    if caveat(traced, exhibit.history.missing(@spot)) is some(text) { <p class="caveat">{text}</p> }
    if not @is_followed {
      <p class="hint">"Click the notch to follow it through the years."</p>
    }
  </article>
}

// How many winters aren't wholly inside the part of the card that scrolls, give or take a pixel.
fn count_cut_off(account: HTMLElement) -> Int {
  frame = account.get_bounding_client_rect()
  account.query_selector_all(".blame").count(winter => {
    box = winter.get_bounding_client_rect()
    box.y < frame.y - 1.0 or box.y + box.height > frame.y + frame.height + 1.0
  })
}

// The generation's size in each year so far, in front of its size in the mild years.
view Life(life: List<Spot>) {
  live tallest = max(life.map(spot => exhibit.history.mild_group(spot).size()).max() else 0, 1)

  <ol class="life" aria-label="This generation, year by year">
    for spot in life key spot.year {
      alive = exhibit.history.group(spot).size()
      mild = exhibit.history.mild_group(spot).size()
      <li aria-label="Year {spot.year}: {alive} of {mild}">
        <div class="bars">
          <span class="mild" style.height="{mild * 100 / @tallest}%"></span>
          <span class="alive" style.height="{alive * 100 / @tallest}%"></span>
        </div>
        <small>"{spot.year}"</small>
      </li>
    }
  </ol>
}

view Blame(thread: Thread, born: Int, can_remove: Bool) {
  <li class="blame">
    <header>
      <h3><Icon name={icons.snowflake}/>"Winter {thread.winter}"</h3>
      if can_remove {
        <button
          class="link"
          aria-label="Make it mild: winter {thread.winter}"
          on.click={focus.make_mild(thread.winter)}
        >
          "Make it mild"
        </button>
      }
    </header>
    <p>
      "{explain(thread, born)} Without it, there would be " <b>"{thread.gain} more"</b> " here."
    </p>
  </li>
}

fn explain(thread: Thread, born: Int) -> Text {
  match thread.harm {
    :killed(0) => "It struck when they were calves."
    :killed(age) => "It struck when they were {age.with_noun("year", "years")} old."
    :unborn => "Fewer calves were born in the spring that followed it."
    :too_few_mothers(missing) => "This is its echo. It left {missing} fewer {if missing == 1 { "cow" } else { "cows" }} to give birth in year {born}."
    :no_father => "This is its echo. It left no bull to father the calves of year {born}."
  }
}

fn caveat(traced: Trace, missing: Int) -> Text? {
  if traced.threads.is_empty() {
    return "No single winter is to blame. Take any one away, and the others still leave this notch."
  }

  if traced.threads.sum(thread => thread.gain) == missing { return none }
  "Winters act together, so taking them away one at a time doesn't add up to {missing}."
}
