// How the herd's years are worked out, in a visitor's words.
import widgets/shortcuts
import ./census { most_calves }
import ./keys
import ./lesson { most_stops }
import ./shelf { most_lessons }

pub view About() {
  <div class="about">
    <h3>"A year in the herd"</h3>
    <p>
      "Winter comes first, and some animals die. Every survivor grows one year older. "
      "In spring the cows aged three and up give birth, and in summer the herd is counted. "
      "The grass feeds only so many calves with ease, and beyond that number just one in four is "
      "born. No spring has more than {most_calves} calves."
    </p>
    <h3>"Notches and echoes"</h3>
    <p>
      "The same herd also lives through forty mild winters. Wherever yours has fewer animals, pale "
      "figures stand in for the missing. When the missing females would have been old enough to "
      "calve, their calves may be missing too. That's the echo."
    </p>
    <h3>"Which winter is to blame?"</h3>
    <p>
      "The years are run again with one harsh winter taken away. If the age group comes out "
      "larger, that winter is blamed. There are no dice, so nothing else can make the difference. "
      "The herds and their rates are imaginary."
    </p>
    <p>
      "A notch's button names the winter that cost that generation the most animals, or the "
      "earliest of those that tie. For an echo, that's the winter that it's an echo of, and not the "
      "year when the calves were due. If taking any one winter away wouldn't bring an animal back, "
      "the button says “no single winter”. Press a button to see every winter that's blamed."
    </p>
    <h3>"Lessons"</h3>
    <p>
      "Under Lessons, a guide can save the herd, rates and harsh winters that are on show. This "
      "browser keeps up to {most_lessons}. A lesson opens in one tab, where visitors can still change "
      "it without touching the kept one. It's then marked “changed”, until it matches again or you "
      "press Start over. Closing it brings back your own herd and winters. If its herd or rates "
      "have been changed, you're asked before they're lost."
    </p>
    <p>
      "A lesson has up to {most_stops} stops. Go to a year, follow a notch if you like, and press Add "
      "a stop to give it a caption. Next stop and Previous stop walk through them, and Play pauses "
      "at each. They're put away while the lesson is changed. Saving under a new name brings them "
      "along, unless it's a kept lesson that has been changed."
    </p>
    <p>
      "Copy link gives an address that holds the whole lesson, to open in any browser. Nothing is "
      "kept there until you press Keep this lesson."
    </p>
    <h3>"Keys"</h3>
    <shortcuts.Sheet commands={keys.commands}/>
  </div>
}
