// The year's sum: the last herd, plus births, minus deaths.
import ./clock
import ./exhibit

pub view Ledger() {
  live census = exhibit.history.actual[clock.year]

  <dl class="ledger" aria-label="This year's count">
    if clock.year == 0 {
      <Term label="females" number="{@census.herd.groups.sum(group => Int(group.cows))}"/>
      <Term label="males" number="+ {@census.herd.groups.sum(group => Int(group.bulls))}"/>
    } else {
      <Term label="last year" number="{exhibit.history.actual[clock.year - 1].herd.size()}"/>
      <Term label="born" number="+ {@census.births.size()}"/>
      <Term label="died" number="− {@census.deaths.size()}"/>
    }
    <Term label="bison" number="= {@census.herd.size()}"/>
  </dl>
}

view Term(label: Str, number: Str) {
  <div><dt>{label}</dt><dd>{number}</dd></div>
}
