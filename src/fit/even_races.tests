// Makes up races in which everyone keeps an even pace, for the tests in this folder.
import random
import /src/runs { Leg, Run }
import /src/samples

// What a runner would do with no mistake.
pub data Plan { codes: Text, legs: List<Int>, missed: List<Int> }

pub fn Plan.run(self) -> Run { samples.run(@codes, @legs, @missed) }

pub const fork_position = 10

// Three courses at different paces share only their first leg. Each may have forks, and a butterfly
// whose loops come in any order. Two runners on each miss a punch, which leaves at least three with
// all their times: the fewest that can outvote a mistake.
pub fn planned_race(edit rng: random.Rng) -> List<Plan> {
  var plans = List<Plan>(), difficulties = Map<Leg, Int>()
  for name in ["a", "b", "c"] {
    forks = rng.between(1, 3)
    has_butterfly = rng.chance(0.5)
    course_pace = rng.between(8, 20)
    for runner in 0..rng.between(5, 9) {
      var loops = ["x", "y", "z"].map(wing => "{name}{wing} {name}2")
      if has_butterfly { rng.shuffle(edit loops) }
      route = "31 {name}1 {name}2 {loops.join(" ")} {name}3{rng.between(1, forks)} {name}4"
      course = samples.course(route)
      pace = course_pace + rng.between(0, 6)
      times = List.filled_by(course.controls.size - 1, position => {
        pace * difficulties.get_or_insert(course.leg(position), rng.between(4, 30))
      })

      missed: List<Int> = if runner < 2 { [rng.between(1, times.size - 1)] } else { [] }
      plans.push(Plan { codes: route, legs: times, missed })
    }
  }

  plans
}

// All four share the run-in. Otherwise the second shares a leg or more with the first and the
// third, and the last shares nothing.
fn chained_courses(edit rng: random.Rng) -> List<Text> {
  from_first = ["31", "32", "33"][..rng.between(1, 3)].join(" ")
  from_third = ["52", "53", "54"][rng.below(3)..].join(" ")
  ["31 32 33 34 100", "{from_first} {from_third} 100", "51 52 53 54 100", "61 62 63 100"]
}

pub data EvenRunner { plan: Plan, pace: Int }

// Each course has as many runners as `sizes` says. They keep to their own paces, but for the
// run-in, which is as difficult for them as `run_ins` says.
pub fn chained_race(edit rng: random.Rng, sizes: [Int], run_ins: [Int]) -> List<EvenRunner> {
  var runners = List<EvenRunner>(), difficulties = Map<Leg, Int>()
  for index, route in chained_courses(edit rng) {
    course = samples.course(route)
    forest = List.filled_by(course.controls.size - 2, position => {
      difficulties.get_or_insert(course.leg(position), rng.between(4, 30))
    })

    course_pace = rng.between(8, 20)
    for _ in 0..sizes[index] {
      pace = course_pace + rng.between(0, 6)
      times = (forest + [run_ins[index]]).map(difficulty => difficulty * pace)
      runners.push(EvenRunner { plan: Plan { codes: route, legs: times, missed: [] }, pace })
    }
  }

  runners
}

// Each course has from five to nine legs. It shares a stretch with an earlier one, from the start
// or anywhere else, and has one of two run-ins.
pub fn overlapping_courses(edit rng: random.Rng) -> List<Text> {
  var routes = List<List<Text>>()
  for index in 0..rng.between(1, 4) {
    var route = List.filled_by(rng.between(3, 7), position => "{index}{position}")
    if index > 0 {
      other = routes[rng.below(index)]
      length = rng.between(1, 3)
      is_from_start = rng.chance(0.5)
      from = if is_from_start { 0 } else { rng.between(0, other.size - length) }
      to = if is_from_start { 0 } else { rng.between(0, route.size - length) }
      for offset in 0..length { route[to + offset] = other[from + offset] }
    }

    routes.push(route)
  }

  routes.map(route => "{route.join(" ")} {if rng.chance(0.8) { 100 } else { 99 }}")
}
