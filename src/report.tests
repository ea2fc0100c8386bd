import ./runs { Leg }
import ./samples

const codes = "31 32 33 34 35 36"

// The quick runner has the best time, and keeps an even pace, so no estimate shows a shortcut. With
// one other runner no split has an estimate, and with five that depends on the punches.
test "whichever punches a finisher missed, their row says so, and has the right place" {
  missed = [1, 2, 3, 4, 5, 6].filter(_ => each(false, true))
  others = each(1, 5)
  race =
    samples.field(codes, [120; 7], List.filled(others, 100)) + [samples.run(codes, [60; 7], missed)]
  all = estimates.for_race(race, 5)

  // The first leg is void only where that leaves the runner a counted time.
  var voided = Voids {}
  if not missed.has(1) and each(false, true) {
    voided.legs.add(Leg { origin: "start", target: "31" })
  }

  table = overview(all, List.filled_by(race.size, runner => runner), voided)
  rows = table.lines()[1..]
  has_estimates = all[others].pace is not none
  keeps_place = has_estimates or not missed.any(position => missed.has(position + 1))
  row = rows[if keeps_place { 0 } else { others }]
  expect row.words().get(1) == "7:00"
  expect row.ends_with("missing punch") == not missed.is_empty()
}
