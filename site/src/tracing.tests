import ./history { Plan, Winters }
import ./presets { Preset }
import ./rates { Rates }
import ./samples { founders, herd_of, simple_rates }

fn threads_at(plan: Plan, winter: Winter, year: Year, age: Age) -> List<(Harm, List<(Int, Int)>)> {
  found = trace_back(Reruns(History(plan, Winters { harsh: [winter] })), Spot { year, age })
  found.threads.map(
    thread => (thread.harm, thread.trail.map(spot => (Int(spot.year), Int(spot.age))))
  )
}

test "a notch leads back to the winter that killed them, or that came before their birth" {
  expect threads_at(founders, 2, 6, 5) == [(:killed(0), [(6, 5), (2, 1)])]
  expect threads_at(founders, 2, 6, 4) == [(:unborn, [(6, 4), (2, 0)])]
}

test "an echo leads back through the missing mothers" {
  expect threads_at(founders, 1, 6, 2) == [(:too_few_mothers(10), [(6, 2), (4, 0), (4, 3), (1, 0)])]
}

test "an echo of an echo leads back through two generations of mothers" {
  // The founders calve just once, in year 1, and their daughters from year 4 to year 11.
  plan = Plan { herd: herd_of([(9, 40, 0), (2, 0, 1)]), rates: simple_rates }
  [(_, trail)] = threads_at(plan, 1, 12, 0) else panic("only winter 1 is blamed")
  (mothers, born) = (trail[2], trail[3].0)
  expect mothers == (12, 12 - born) and 4 <= born <= 9
  expect trail == [(12, 0), (12, 0), mothers, (born, 0), (born, born - 1), (1, 0)]
}

test "if the winter killed the only bull, the trail leads through him" {
  plan = Plan { herd: herd_of([(3, 40, 0), (0, 0, 1)]), rates: simple_rates }
  expect threads_at(plan, 1, 4, 1) == [(:no_father, [(4, 1), (3, 0), (2, 2), (1, 1)])]
}

test "if no bull was left, the trail leads through the generation that lost the most" {
  // Winter 1 takes one male calf, and the ten males who'd have been born that spring.
  var plan = Plan { herd: herd_of([(3, 40, 0), (0, 0, 1), (15, 0, 1)]), rates: simple_rates }
  expect History(plan, Winters { harsh: [1] }).missing(Spot { year: 4, age: 0 }) == 25
  expect threads_at(plan, 1, 4, 0) == [(:no_father, [(4, 0), (4, 0), (3, 2), (1, 0)])]

  // With eleven male calves, it's the older generation that lost more.
  plan.herd.groups[0].bulls = 11
  expect threads_at(plan, 1, 4, 0) == [(:no_father, [(4, 0), (4, 0), (3, 3), (1, 1)])]
}

fn check_trails(history: History, year: Year) {
  reruns = Reruns(history)
  for age in 0..age_count {
    for thread in trace_back(reruns, Spot { year, age }).threads {
      expect thread.trail.last()?.year == thread.winter
      if thread.harm is :too_few_mothers(missing) { expect missing > 0 }
      for spot in thread.trail {
        expect causes(reruns, spot).any(cause => cause.winter == thread.winter)
      }
    }
  }
}

test "every turn of a trail is at a notch that's blamed on the same winter" (
  plan: Plan,
  preset: Preset,
  harsh: [Winter; 3],
  year: Year,
) {
  check_trails(History(plan, Winters { harsh }), year)
  check_trails(History(preset.plan(), Winters { harsh }), year)
}

test "an echo isn't traced to lost elders who would hardly have calved" {
  var rates = Rates { ..simple_rates, adult_births: 100, elder_births: 1 }
  rates.survival[3].harsh_toll = 100

  // Winter 1 takes 10 female calves and 11 elders. In year 3 the 10 would each have had a calf.
  plan = Plan { herd: herd_of([(0, 10, 0), (2, 0, 1), (11, 11, 0)]), rates }
  expect History(plan, Winters { harsh: [1] }).missing(Spot { year: 3, age: 0 }) == 10
  expect threads_at(plan, 1, 3, 0) == [(:too_few_mothers(21), [(3, 0), (3, 0), (3, 3), (1, 1)])]
}
