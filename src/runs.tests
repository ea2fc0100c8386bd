import ./samples

fn spans(run: Run) -> List<(Int, Int, Int)> {
  run.splits.map(split => (Int(split.from), Int(split.to), Int(split.seconds)))
}

test "a full set of punches gives a split for each leg" {
  run = samples.run("31 32", [60, 90, 30])
  expect spans(run) == [(0, 1, 60), (1, 2, 90), (2, 3, 30)]
  expect run.recorded_time() == 180
}

test "a missing punch merges the legs on either side of it" {
  run = samples.run("31 32", [60, 90, 30], missed: [1])
  expect spans(run) == [(0, 2, 150), (2, 3, 30)]
  expect run.splits.map(split => split.is_merged()) == [true, false]
}

test "a runner with only a finish time has one split" {
  expect spans(samples.run("31 32", [60, 90, 30], missed: [1, 2])) == [(0, 3, 180)]
}

test "the splits of a runner who gave up end at their last punch" {
  run = samples.run("31 32", [60, 90, 30], missed: [2, 3])
  expect spans(run) == [(0, 1, 60)]
  expect not run.is_finished()
}

test "two punches may be in the same second" {
  expect spans(samples.run("31", [60, 0])) == [(0, 1, 60), (1, 2, 0)]
}

test "time can't go backward, even across a missing punch" {
  expect Run("Aino", samples.course("31 32"), none, [0, 60, none, 59]) fails OutOfOrder {
    position: 3,
  }
}
