import ./samples

fn finishers_from_31_to_32(race: [Run]) -> Int {
  by_leg(race).get(Leg { origin: "31", target: "32" }) else 0
}

test "finishers are counted across courses, in one direction" {
  race = ["31 32", "40 31 32", "32 31", "31 40 32"].map(codes => {
    samples.run(codes, List.filled(codes.words().count() + 1, 60))
  })

  expect finishers_from_31_to_32(race) == 2
}

test "a runner who missed either punch, or gave up later, isn't counted" {
  expect finishers_from_31_to_32([samples.run("31 32", [60; 3], missed: [each(1, 2, 3)])]) == 0
}

test "a runner who runs a leg twice is counted once" {
  expect finishers_from_31_to_32([samples.run("31 32 31 32", [60; 5])]) == 1
}
