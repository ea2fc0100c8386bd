// Lays out the text that the command prints.
import printf
import unicode
import ./runs { Run, Split }
import ./times

pub fn runner_sheet(run: Run) -> Text {
  var rows: List<List<Text>> = [["Leg", "Controls", "Time"]]
  for split in run.splits {
    rows.push([
      leg_numbers(split.from, split.to),
      "{run.course.controls[split.from]}-{run.course.controls[split.to]}",
      times.format(split.seconds),
      missing_punches(run, split),
    ])
  }

  line("{run.name} ({run.course.name})")
    + line(total(run))
    + unicode.format_table(rows, [:right, :left, :right])
}

fn total(run: Run) -> Text {
  recorded = run.recorded_time() else return "Did not finish"
  "Recorded {times.format(recorded)}"
}

fn missing_punches(run: Run, split: Split) -> Text {
  if not split.is_merged() { return "" }
  "no punch at {run.course.controls[split.from + 1..split.to].join(", ")}"
}

// Numbers the legs between two positions. Leg 1 leaves the start.
fn leg_numbers(from: Size, to: Size) -> Text {
  if to == from + 1 { "{to}" } else { "{from + 1}-{to}" }
}

// Names come from the file, so they mustn't be able to control the terminal.
fn line(text: Str) -> Text { "{printf.replace_control_chars(text)}\n" }
