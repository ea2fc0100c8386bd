// These tests call the real Python.
import ./samples

const codes = "31 32 33"
const legs = [100, 200, 300, 400]

// The geometric mean of these paces is 100%.
fn field() -> List<Run> { samples.field(codes, legs, [50, 80, 100, 125, 200]) }

// Returns the seconds that the fit expects a runner to take between two controls.
fn Fit.expected(self, runner: Size, origin: Str, target: Str) -> Int? {
  difficulty = try @difficulties.get(Leg { origin, target })
  ((try @paces[runner]).factor * difficulty.seconds).round().to_int()
}

test "exact times give back their paces and difficulties" {
  fitted = fit(field(), 5)
  expect fitted.paces.map(pace => (pace?.factor else 0.0).to_fixed(2))
    == ["0.50", "0.80", "1.00", "1.25", "2.00"]
  expect fitted.difficulties.values().map(leg => leg.seconds.to_fixed(0))
    == ["100", "200", "300", "400"]
}

test "a huge mistake moves neither the pace nor the difficulty" {
  fitted = fit(field() + [samples.run(codes, [100, 9000, 300, 400])], 5)
  expect fitted.expected(5, "31", "32") == 200
}

test "a leg needs enough finishers" {
  expect fit(field(), 5).difficulties.size == 4
  expect fit(field(), 6).difficulties.is_empty()
}

test "a merged split is no evidence for its legs" {
  race = samples.field("31 32 33 34", [100; 5], [100; 4])
    + [samples.run("31 32 33 34", [100; 5], missed: [1])]
  expect fit(race, 5).difficulties.keys().map(leg => leg.origin) == ["32", "33", "34"]
}

test "a runner who gave up has a pace, but is no evidence" {
  race = field() + [samples.run(codes, [150, 300, 450, 600], missed: [4])]
  expect fit(race, 5).expected(5, "31", "32") == 300
  expect fit(race, 6).difficulties.is_empty()
}

test "a runner with too few legs has no pace, and is no evidence" {
  race = field() + [samples.run(codes, legs, missed: [1])]
  expect fit(race, 5).paces[5] is none
  expect fit(race, 6).difficulties.is_empty()
}

test "a runner who runs a leg twice counts once" {
  expect fit(samples.field("31 32 31 32 31 32", [100; 7], [100; 4]), 5).difficulties.is_empty()
}

test "a leg that took no time doesn't upset the fit" {
  fitted = fit(field() + [samples.run(codes, [100, 0, 300, 400])], 5)
  expect fitted.expected(5, "31", "32") == 200
}

test "an exception in Python is a failure" {
  Fitter.fit.answer_next(:failed(glue.LibraryError { message: "overflow" }))
  expect fit(field(), 5) fails FitFailed { message: "overflow" }
}

test "courses share their evidence about a leg" {
  race = samples.field("31 32 33 41", [100; 5], [100; 3])
    + samples.field("31 32 33 51", [100; 5], [150; 2])
  fitted = fit(race, 5)
  expect fitted.difficulties.keys().map(leg => leg.target) == ["31", "32", "33"]
  expect fitted.expected(4, "31", "32") == 150
}

test "a leg in the other direction is a different leg" {
  race = samples.field("31 32 33 34", [100; 5], [100; 3])
    + samples.field("34 33 32 31", [100; 5], [100; 3])
  expect fit(race, 5).difficulties.is_empty()
}

test "a slow course that shares one leg with a fast course is just slow" {
  race = samples.field("31 41 42 43", [100, 200, 300, 200, 100], [100; 9])
    + samples.field("31 51 52 53", [100, 300, 100, 300, 200], [200; 5])
  fitted = fit(race, 5)
  expect fitted.expected(0, "start", "31") == 100 and fitted.expected(9, "start", "31") == 200
  expect fitted.expected(9, "51", "52") == 200
}

test "courses are linked through a third" {
  race = samples.field("31 41 42 43", [100; 5], [100; 9])
    + samples.field("61 62 63 53", [100; 5], [300; 7])
    + samples.field("31 51 52 53", [100; 5], [200; 5])
  fitted = fit(race, 5)
  expect fitted.expected(9, "53", "finish") == 300 and fitted.expected(16, "53", "finish") == 200
  expect fitted.expected(9, "start", "31") == 300
}

test "courses that share no leg each have their own typical pace" {
  race = field() + samples.field("41 42 43", legs, [300; 5])
  expect fit(race, 5).paces.map(pace => (pace?.factor else 0.0).to_fixed(2))
    == ["0.50", "0.80", "1.00", "1.25", "2.00", "1.00", "1.00", "1.00", "1.00", "1.00"]
}

test "an answer that's out of range isn't reported as no answer" {
  Fitter.fit.answer_next(:malformed)
  expect fit(field(), 5) fails FitFailed { message: "Python's answer was broken or out of range" }
}

test "runners on one course who have no timed leg in common are linked through another course" {
  broken = "31 32 33 34 35 36 37"
  race = samples.field("31 32 33 50 35 36 37", [100; 8], [100; 5])
    + List.filled(6, samples.run(broken, [100; 8], missed: [4, 5, 6, 7]))
    + List.filled(6, samples.run(broken, [200; 8], missed: [1, 2, 3, 4]))
  fitted = fit(race, 5)
  expect fitted.expected(0, "31", "32") == 100 and fitted.expected(0, "36", "37") == 100
}
