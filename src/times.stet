// Reads and writes times as they appear in orienteering results.

pub const seconds_per_day = 24 * 60 * 60

// A length of time. The limit is over a century, and is only there so that sums can't overflow.
pub type Seconds = Int where 0 <= it <= 4_000_000_000

// Seconds since a runner's start. No run takes 24 hours.
pub type Elapsed = Int where 0 <= it < seconds_per_day

// Seconds since midnight.
pub type TimeOfDay = Int where 0 <= it < seconds_per_day

// Reads "M:SS" or "H:MM:SS". The minutes of the first form may pass 59.
pub fn parse_elapsed(text: Str) -> Seconds? {
  match try fields(text) {
    [minutes, seconds] => Seconds.of(minutes * 60 + seconds)
    [hours, minutes, seconds] => Seconds.of(hours * 3600 + minutes * 60 + seconds)
    else => none
  }
}

// The text has one of those two forms, though its time may be too long to read.
pub fn looks_elapsed(text: Str) -> Bool { digit_fields(text) is some(all) and 2 <= all.size <= 3 }

// Reads "H:MM" or "H:MM:SS" on a 24-hour clock.
pub fn parse_time_of_day(text: Str) -> TimeOfDay? {
  match try fields(text) {
    [hours, minutes] => TimeOfDay.of(hours * 3600 + minutes * 60)
    [hours, minutes, seconds] => TimeOfDay.of(hours * 3600 + minutes * 60 + seconds)
    else => none
  }
}

fn fields(text: Str) -> List<Seconds>? {
  var numbers = List<Seconds>()
  for field in try digit_fields(text) { numbers.push(try Seconds.of(try field.parse_digits(10))) }
  numbers
}

// Returns the digits between the colons, or between the dots that Finnish results use. A mix is
// refused, since "2:10.25" has a fraction of a second and isn't two hours.
fn digit_fields(text: Str) -> List<Str>? {
  separator: u8 = if text.has(':') { ':' } else { '.' }
  all = text.split(separator).list()
  for index, field in all {
    if field.is_empty() or not field.bytes.all(byte => byte.is_digit()) { return none }
    if index > 0 and (field.size != 2 or field >= "60") { return none }
  }

  all
}

pub fn format(time: Seconds) -> Text {
  minutes = time / 60
  seconds = (time % 60).zero_pad(2)
  if minutes < 60 { return "{minutes}:{seconds}" }
  "{minutes / 60}:{(minutes % 60).zero_pad(2)}:{seconds}"
}
