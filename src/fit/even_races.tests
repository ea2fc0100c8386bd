// Makes up races in which everyone keeps an even pace, for the tests in this folder.
import random
import /src/runs { Leg, Run }
import /src/samples

// What a runner would do with no mistake. Their times are in proportion to `pace`.
pub data Plan { codes: Text, legs: List<Int>, pace: Int = 1, missed: List<Int> = [] }

pub fn Plan.run(self) -> Run { samples.run(@codes, @legs, @missed) }

// Adds over 15% and over 15 seconds to a leg, so that it counts as a mistake.
pub fn Plan.plant_mistake(edit self, edit rng: random.Rng, position: Int) {
  @legs[position] += @legs[position] / 5 + rng.between(30, 600)
}

// A leg takes difficulty * pace / divisor seconds. A runner's pace is their course's, plus up to
// `pace_spread`. The pairs are the ranges that the numbers are drawn from.
pub table Times | difficulty: (Int, Int) | course_pace: (Int, Int) | pace_spread: Int
    | divisor: Int {
  exact   | (4, 30)   | (8, 20)   | 6  | 1
  rounded | (30, 400) | (70, 200) | 60 | 100
}

// Returns the plans on each course. A course is given as a route for each of its runners.
pub fn even_race(edit rng: random.Rng, courses: [List<Text>], times: Times) -> List<List<Plan>> {
  var difficulties = Map<Leg, Int>()
  courses.map(routes => {
    course_pace = rng.between(times.course_pace.0, times.course_pace.1)
    routes.map(route => {
      course = samples.course(route)
      pace = course_pace + rng.between(0, times.pace_spread)
      legs = List.filled_by(course.controls.size - 1, position => {
        drawn = rng.between(times.difficulty.0, times.difficulty.1)
        difficulties.get_or_insert(course.leg(position), drawn) * pace / times.divisor
      })

      Plan { codes: route, legs, pace }
    })
  })
}

// Where a forked course's routes visit different controls.
pub const fork_position = 10

// The course may have forks, and a butterfly whose loops come in any order.
fn forked_course(edit rng: random.Rng, name: Str) -> List<Text> {
  forks = rng.between(1, 3)
  has_butterfly = rng.chance(0.5)
  size = rng.between(5, 9)
  List.filled_by(size, _ => {
    var loops = ["x", "y", "z"].map(wing => "{name}{wing} {name}2")
    if has_butterfly { rng.shuffle(edit loops) }
    "31 {name}1 {name}2 {loops.join(" ")} {name}3{rng.between(1, forks)} {name}4"
  })
}

// Three forked courses share only their first leg. Two runners on each miss a punch, which leaves
// at least three with all their times: the fewest that can outvote a mistake.
pub fn forked_race(edit rng: random.Rng) -> List<Plan> {
  courses = ["a", "b", "c"].map(name => forked_course(edit rng, name))
  var race = even_race(edit rng, courses, :exact)
  for edit plans in race {
    for edit plan in plans[..2] { plan.missed = [rng.between(1, plan.legs.size - 1)] }
  }

  race.flat_map(plans => plans)
}

// All four share the run-in. Otherwise the second shares a leg or more with the first and the
// third, and the last shares nothing.
fn chained_routes(edit rng: random.Rng) -> List<Text> {
  from_first = ["31", "32", "33"][..rng.between(1, 3)].join(" ")
  from_third = ["52", "53", "54"][rng.below(3)..].join(" ")
  ["31 32 33 34 100", "{from_first} {from_third} 100", "51 52 53 54 100", "61 62 63 100"]
}

// Each course has as many runners as `sizes` says. They keep to their own paces, but for the
// run-in, which is as difficult for them as `run_ins` says.
pub fn chained_race(edit rng: random.Rng, sizes: [Int], run_ins: [Int]) -> List<Plan> {
  routes = chained_routes(edit rng)
  courses = List.filled_by(routes.size, index => List.filled(sizes[index], routes[index]))
  var race = even_race(edit rng, courses, :exact)
  for index, run_in in run_ins {
    for edit plan in race[index] { plan.legs[plan.legs.size - 1] = run_in * plan.pace }
  }

  race.flat_map(plans => plans)
}

// Each course has from five to nine legs. It shares a stretch with an earlier one, from the start
// or anywhere else, and has one of two run-ins.
fn overlapping_routes(edit rng: random.Rng) -> List<Text> {
  var routes = List<List<Text>>()
  for index in 0..rng.between(1, 4) {
    var route = List.filled_by(rng.between(3, 7), position => "{index}{position}")
    if index > 0 {
      other = routes[rng.below(index)]
      length = rng.between(1, 3)
      is_from_start = rng.chance(0.5)
      from = if is_from_start { 0 } else { rng.between(0, other.size - length) }
      to = if is_from_start { 0 } else { rng.between(0, route.size - length) }
      for offset in 0..length { route[to + offset] = other[from + offset] }
    }

    routes.push(route)
  }

  routes.map(route => "{route.join(" ")} {if rng.chance(0.8) { 100 } else { 99 }}")
}

// Returns the plans on each of up to four courses, which have from five to nine runners.
pub fn overlapping_race(edit rng: random.Rng) -> List<List<Plan>> {
  routes = overlapping_routes(edit rng)
  courses = routes.map(route => List.filled(rng.between(5, 9), route))
  even_race(edit rng, courses, :rounded)
}
