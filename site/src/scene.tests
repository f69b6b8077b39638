import ./history { Plan, Winter }

test "between two summers, each count goes steadily from the one to the other" (
  plan: Plan,
  winters: Winters,
  year: Winter,
) {
  history = History(plan, winters)
  frames = List.filled_by(16, i => bars(history, Season.at(F64(year - 1) + F64(i + 1) / 16.0)))
  for i, bar in frames[0] {
    counts = frames.map(frame => frame[i].length())
    expect counts.first() == F64(bar.before.alive) and counts.last() == F64(bar.after.alive)

    // Only the calves' row ever grows.
    expect counts == if bar.age == 0 { counts.sorted() } else { counts.sorted().reversed() }
  }
}
