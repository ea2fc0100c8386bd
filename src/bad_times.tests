test "a time that's negative, 24 hours or more, or after the finish is set aside" {
  expect trusted([-1, 200, 900, 901], 900) == [none, 200, 900, none]
  expect trusted([Int.min_value(), 86_399, 86_400, Int.max_value()], none)
    == [none, 86_399, none, none]
}

test "an impossible time has no say in which others are kept" {
  expect trusted([200, 4100, 4200, 4300, 500], 900) == [200, none, none, none, 500]
}

test "the fewest times are set aside" {
  expect trusted([200, 500, 740, 100, 1240], none) == [200, 500, 740, none, 1240]
  expect trusted([1300, 500, none, 740], none) == [none, 500, none, 740]
}

test "if either of two times could be the wrong one, both are set aside" {
  expect trusted([200, 800, 740, 940], none) == [200, none, none, 940]
  expect trusted([200, 500, 600, 300, 400, 940], none) == [200, none, none, none, none, 940]
}

// Follows the rule's own words, by trying every choice of times to keep.
fn slow_model(punches: [Int?], finish: Int?) -> List<Int?> {
  var ways: List<List<Int?>> = [[]]
  for punch in punches {
    var longer = ways.map(way => way + [none])
    if punch is some(time) and 0 <= time < 86_400 and time <= (finish else time) {
      for way in ways {
        if way.all(kept => (kept else -1) < time) { longer.push(way + [time]) }
      }
    }

    ways = longer
  }

  fewest = ways.map(way => way.count(kept => kept is none)).min()
  best = ways.filter(way => way.count(kept => kept is none) == fewest)
  List.filled_by(punches.size, i => if best.any(way => way[i] is none) { none } else { punches[i] })
}

fn matches_model(punches: [Int?], finish: Elapsed?) -> Bool {
  trusted(punches, finish).map(punch => punch.map(time => Int(time)))
    == slow_model(punches, finish.map(time => Int(time)))
}

test "every order of six times, with ties and gaps, matches the slow model" {
  for code in 0..7.pow(6) {
    punches: List<Int?> = List.filled_by(6, place => {
      digit = code / 7.pow(place) % 7
      if digit == 0 { none } else { digit }
    })

    expect matches_model(punches, none)
  }
}

type Nearby = Int where -2 <= it <= 20

test "longer runs match the slow model" (times: [Nearby?; 12], finish: Elapsed?) {
  expect matches_model(times.map(punch => punch.map(time => Int(time))), finish)
}
